@import "stet/look";
@import "./styles/house.css";
@import "./styles/theatre.css";
@import "./styles/puppets.css";
@import "./styles/captions.css";
@import "./styles/paper.css";
@import "./styles/layout.css";

@palette { color: #e9a53c; gray: warm }
