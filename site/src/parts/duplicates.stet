// Suggests households that may be one, to merge or to tell apart.
import ../store
import ./merge_dialog { Merge }

pub view Duplicates(on.merge: Merge) {
  if store.likely_pairs.is_empty() { return }
  <div class="card stack duplicates">
    <h2>"Could these be the same household?"</h2>
    <ul class="list">
      for pair in store.likely_pairs key (Int(pair.kept.id), Int(pair.duplicate.id)) {
        names = "{pair.kept.name} and {pair.duplicate.name}"
        <li>
          <div>
            <strong>{pair.kept.name}</strong>
            " and "
            <strong>{pair.duplicate.name}</strong> " "
            <small>"Both in {pair.kept.area}"</small>
          </div>
          <span class="row">
            <button
              class="ghost"
              aria-label="{names} are different"
              on.click={await store.tell_apart(pair.kept.id, pair.duplicate.id)}
            >
              "They're different"
            </button>
            <button
              aria-label="Merge {names}"
              on.click={on.merge(Merge { duplicate: pair.duplicate.id, kept: pair.kept.id })}
            >
              "Merge…"
            </button>
          </span>
        </li>
      }
    </ul>
  </div>
}
