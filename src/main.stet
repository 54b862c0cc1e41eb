// The Waiter's Mixed Words, a word puzzle that reads and prints whole lines.
import ./menu

fn main() -> u8 {
  for dish in menu.dishes { Console.print(dish.name()) }
  0
}
