// Every point that has been banked in this browser.
import fields
import extra/data_table
import widgets/dialog
import ../state
import ./points_table { PointsTable }

data Entry { name: Text, best_pot: Int, total: Int }
pub Entry is fields.Fields

pub view VaultDialog(on.close) {
  live entries = state.vault.map((name, account) => Entry {
    name,
    best_pot: account.best_pot,
    total: account.total,
  })

  live columns = [
    data_table.column("name", "Player"),
    data_table.column("best_pot", "Biggest pot", numeric: true),
    data_table.column("total", "Ever banked", numeric: true),
  ]
  live table =
    data_table.table(@entries, row => row.name, @columns, default_sort: "-total", is_paged: false)

  <dialog.Dialog aria-label="The vault" on.close={on.close()}>
    <div class="stack">
      <h2>"The vault"</h2>
      <p>"Every point that's banked in this browser stays here, from game to game."</p>
      <PointsTable table={@table} label="Banked points"/>
      <button autofocus on.click={on.close()}>"Close"</button>
    </div>
  </dialog.Dialog>
}
