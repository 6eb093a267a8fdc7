import ../state/saved
import ./fields { AddEntryButton, EntryRow }

pub view Assets() {
  <div class="panel entry-list" role="group" aria-label="Assets" tabindex="-1">
    if saved.estate.assets.is_empty() { <p class="muted">"There are no assets yet."</p> }
    for asset in saved.estate.assets {
      <EntryRow entry={asset} noun="asset" placeholder="A home, an account, a domain…"/>
    }
    <footer>
      <AddEntryButton class={none}>"Add an asset"</AddEntryButton>
      <span class="subtotal">{saved.money(saved.total)}</span>
    </footer>
  </div>
}
