// Wins the first ride on the built program.
import ./sitting

fn main() {
  var game = sitting.start()
  game.wait_for("Put a Lid on It")
  game.press("lllj \r\r\r\r")
  game.wait_for("Order filled!")
  game.quit()
}
