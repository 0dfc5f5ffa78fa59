// A grant's name, in the color that it has on every screen.
import ../rules/help { GrantId }
import ../store

// Colors go by the order in which the grants were added.
pub fn color_of(id: GrantId) -> Int {
  store.book.grants.count((other, _) => Int(other) < Int(id)) % 6
}

pub view GrantName(id: GrantId) {
  grant = store.book.grants.get(id) else return

  <span class="grant-name grant-{color_of(id)}">{grant.terms.name}</span>
}

pub view CountsToward(grant: GrantId?) {
  if grant is some(id) { <GrantName id={id}/> } else { <span class="muted">"No grant"</span> }
}
