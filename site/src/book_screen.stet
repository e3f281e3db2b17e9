// The signals that are in use.
import ../../src/book
import ./layout { Shell }

view BookScreen() at "/" in Shell {
  live cards = await Server.book.in_use()

  <h1>"The book"</h1>
  if @cards.is_empty() { <p class="empty">"No signals have been approved yet."</p> }
  <ul class="list">
    for card in @cards { <li>{card.version.name}</li> }
  </ul>
}
