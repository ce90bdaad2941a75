// The three dice in a ring.
import ../rules/dice { Die }
import ./bench { Bench }

pub view Circle() {
  <div class="circle">
    for die in Die.all {
      <div class="seat {die.name}"><Bench die={die}/></div>
    }
  </div>
}
