// The objects' drawings.
import icons { Icon }
import /share/cast { Shape }

table drawing(shape: Shape) -> icons.Drawing {
  :key      => icons.key_round
  :letter   => icons.mail
  :cake     => icons.cake
  :umbrella => icons.umbrella
  :crown    => icons.crown
  :gem      => icons.gem
  :map      => icons.map
  :book     => icons.book_open
  :flower   => icons.flower_2
  :guitar   => icons.guitar
  :wrench   => icons.wrench
  :fish     => icons.fish
}

pub view Token(shape: Shape, ...span) {<span class="token" ...><Icon name={drawing(shape)}/></span>}
