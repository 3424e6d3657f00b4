// Which puppet and which prize each quarrel brings on.
import ../disputes/quarrels { Quarrel }
import ./boar { Boar, Goat }
import ./rooster { Rooster, Bell }
import ./crocodile { Crocodile, Moon }
import ./fox { Fox, Teapot }

pub view Rival(quarrel: Quarrel) {
  match quarrel {
    :goat => <Boar/>
    :teapot => <Fox/>
    :bell => <Rooster/>
    :moon => <Crocodile/>
  }
}

pub view Prize(quarrel: Quarrel) {
  match quarrel {
    :goat => <Goat/>
    :teapot => <Teapot/>
    :bell => <Bell/>
    :moon => <Moon/>
  }
}
