// The historian's list of accounts. For anyone else the query is refused.
import calls
import extra/data_table { DataTable }
import ../../src/family
import ../../src/people { Account }
import ../../src/places
import ./account_menu { AccountMenu }
import ./layout { Shell }
import ./person_options { options_for }
import ./place_forms { InviteDialog, PlaceDialog }

view PeopleScreen() at "/people" in Shell {
  live accounts = await Server.people.list()
  live everyone = await Server.family.get()
  live free_places = options_for(
    @everyone.tree,
    @everyone.tree.descendants().filter(number => not @accounts.any(it => it.person == number)),
  )
  live columns = [
    data_table.column("name", "Name"),
    data_table.column("email", "Email"),
    data_table.column("progress", "Progress"),
    data_table.actions_column("Actions"),
  ]
  live table =
    data_table.table(@accounts, account => account.id, @columns, default_sort: "progress,name")
  var is_inviting = false
  var placing: Text? = none  // an account's id

  <title>"People"</title>
  <header>
    <hgroup>
      <h1>"People"</h1>
      <p>"Relatives see the family's papers once you've given them their place in the tree."</p>
    </hgroup>
    <button class="primary" on.click={@is_inviting = true}>"Invite a relative"</button>
  </header>
  for account in @accounts {
    if account.message is some(message) {
      <MessageCard account={account} message={message} on.place={@placing = account.id}/>
    }
  }
  <DataTable table={@table} label="People">
    view cell(account, field) {
      match field {
        "name" => {
          "{account.name} "
          if account.role is :historian { <span class="badge">"Historian"</span> }
        }
        "progress" => <span class="status" class.warning={account.progress is :unplaced}>
          {account.progress.label}
        </span>
        "actions" => <AccountMenu account={account} on.place={@placing = account.id}/>
        else => "{account.email}"
      }
    }
  </DataTable>
  if @is_inviting {
    <InviteDialog free_places={@free_places} on.close={@is_inviting = false}/>
  }
  if @accounts.first_where(it => @placing == it.id) is some(account) {
    <PlaceDialog account={account} free_places={@free_places} on.close={@placing = none}/>
  }
}

view MessageCard(account: Account, message: Text, on.place) {
  live decision = calls.deciding_on(message)

  <article class="card stack">
    <p><strong>{account.name}</strong> <span class="muted">" ({account.email}) writes:"</span></p>
    <blockquote class="prose">{message}</blockquote>
    <div class="row">
      if account.person is none {
        <button on.click={on.place()}>"Give {account.name} a place"</button>
      }
      <button
        class="ghost"
        on.click={await Server.places.dismiss_message(account.id, @decision.seen)}
      >
        "Dismiss the message"
      </button>
    </div>
  </article>
}
