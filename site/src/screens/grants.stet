// Each grant, with its terms.
import icons { Icon }
import ../app { Layout }
import ../parts/grant_dialog { GrantDialog }
import ../parts/grant_name { GrantName, color_of }
import ../rules/book { Grant }
import ../rules/help { GrantId }
import ../store
import ../words

view Grants() at "/grants" in Layout {
  var is_adding = false

  <title>"Grants · Help Log"</title>
  <header>
    <hgroup>
      <h1>"Grants"</h1>
      <p>"What you promised each funder, and how it's going."</p>
    </hgroup>
    <button class="primary" on.click={@is_adding = true}>
      <Icon name={icons.plus}/>"Add a grant"
    </button>
  </header>
  for id in store.book.grants_by_deadline() key Int(id) {
    <GrantCard id={id} grant={store.book.grants[id]}/>
  }
  if store.book.grants.is_empty() {
    <p class="empty">
      "There are no grants yet. Add one, and help that it covers will count toward it."
    </p>
  }
  if @is_adding { <GrantDialog id={none} on.close={@is_adding = false}/> }
}

view GrantCard(id: GrantId, grant: Grant) {
  var is_editing = false

  terms = grant.terms

  <article class="card stack grant grant-{color_of(id)}">
    <header>
      <hgroup>
        <h2><GrantName id={id}/></h2>
        <p class="terms">"{words.coverage(terms)}, {words.dates(terms.start, terms.end)}"</p>
      </hgroup>
      <button class="ghost" aria-label="Edit {terms.name}" on.click={@is_editing = true}>
        <Icon name={icons.pencil}/>"Edit"
      </button>
    </header>
  </article>
  if @is_editing { <GrantDialog id={id} on.close={@is_editing = false}/> }
}
