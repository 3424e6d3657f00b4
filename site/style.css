@import "stet/look";
@import "./styles/house.css";
@import "./styles/theatre.css";
@import "./styles/puppets.css";

@palette { color: #e9a53c; gray: warm }
