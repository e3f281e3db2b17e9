// Who may see and do what. Queries and mutations get their rows from these functions, and don't
// test the user themselves.
part of state

pub fn is_guide(user: User) -> Bool { user.role >= Role.guide.rank() }
pub fn is_head_guide(user: User) -> Bool { user.role >= Role.head_guide.rank() }

// Everyone who is signed in may see these.
pub fn State.cards_in_use(self) -> List<Card> {
  var cards = List<Card>()
  for row in @signals.all() {
    saved = row.value()
    version = saved.in_use() else continue
    cards.push(Card { id: row.key(), kind: saved.kind, version })
  }

  cards
}
