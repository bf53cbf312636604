// What the historian can do to one account.
import calls
import icons { Icon }
import widgets/dialog
import widgets/menus { Menu, MenuItem }
import ../../src/people { Account }
import ../../src/places

pub view AccountMenu(account: Account, on.place) {
  live decision = calls.deciding_on(account.person)

  fn take_back() {
    detail = "They'll no longer see the family's papers, or take part in the draw."
    if await dialog.confirm(
      "Take back {account.name}'s place?",
      detail: detail,
      accept: "Take it back",
      is_destructive: true,
    ) {
      await Server.places.take_back(account.id, @decision.seen)
    }
  }

  fn promote() {
    detail = "A historian can demote or disable any other, including you."
    if await dialog.confirm(
      "Make {account.name} a historian?",
      detail: detail,
      accept: "Yes, make them one",
    ) {
      await Server.people.set_role(account.id, :historian)
    }
  }

  <Menu aria-label="Actions for {account.email}" class="ghost icon small">
    view label() { <Icon name={icons.ellipsis}/> }
    if account.person is none {
      <MenuItem on.click={on.place()}>"Give a place in the tree"</MenuItem>
    } else {
      <MenuItem on.click={await take_back()}>"Take back their place"</MenuItem>
    }
    if account.may_change {
      if account.role is :historian {
        <MenuItem on.click={await Server.people.set_role(account.id, :member)}>
          "Remove as historian"
        </MenuItem>
      } else {
        <MenuItem on.click={await promote()}>"Make a historian"</MenuItem>
      }
      is_disabled = account.progress is :disabled
      <MenuItem on.click={await Server.people.set_disabled(account.id, not is_disabled)}>
        if is_disabled { "Enable the account" } else { "Disable the account" }
      </MenuItem>
      if account.progress is :invited {
        <MenuItem on.click={await Server.people.invite(account.email, account.person)}>
          "Send the invitation again"
        </MenuItem>
        <MenuItem on.click={await Server.people.withdraw(account.id)}>
          "Withdraw the invitation"
        </MenuItem>
      }
    }
  </Menu>
}
