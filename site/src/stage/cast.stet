// Which puppet and which prize each quarrel brings on.
import ../disputes/quarrels { Quarrel }
import ./boar { Boar, Goat }
import ./fox { Fox, Teapot }

pub view Rival(quarrel: Quarrel) {
  match quarrel {
    :goat => <Boar/>
    :teapot => <Fox/>
  }
}

pub view Prize(quarrel: Quarrel) {
  match quarrel {
    :goat => <Goat/>
    :teapot => <Teapot/>
  }
}
