// Opens whichever fossil the address names, and warns if the link was broken.
import ./address
import ./friend
import ./game
import ./moves
import ./warning

// The address is soon made plain, so this remembers its fault until another fossil is opened.
var link_fault = address.fault

task follow_address {
  restart on address.find, address.friends_animal

  if address.find is some(find)
      and (find != game.fossil.find or address.friends_animal != friend.animal) {
    @link_fault = none
    moves.choose(none)
    game.open(find)
  }

  if address.find is none or address.fault is not none { address.make_plain(game.fossil.find) }
}

task warn_of_broken_link {
  run while @link_fault is not none

  if @link_fault is some(fault) { await warning.show(fault.warning) }
}
