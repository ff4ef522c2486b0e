// Shows a member's name, which is whatever they typed, so that it can't move the text around it.
import /share/lettering { on_one_line }

// A <bdi> gives the name its own direction. That isn't enough by itself, since a direction mark or
// a paragraph break in the name could end it early.
pub view MemberName(name: Str) { <bdi>{on_one_line(name)}</bdi> }
