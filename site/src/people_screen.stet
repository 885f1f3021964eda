// The clerk's list of accounts. For anyone else the query is refused, and they get the error page.
import avatar { Avatar }
import editing { Draft }
import icons { Icon }
import widgets/dialog
import widgets/menus { MenuItem }
import widgets/toasts
import ../../src/people { Account }
import ./layout { Field, FormButtons, FormDialog, Shell }

view PeopleScreen() at "/people" in Shell {
  live everyone = await Server.people.list()

  <title>"People"</title>
  <hgroup><h1>"People"</h1><p>"Only those whom you invite can sign in."</p></hgroup>
  <div class="columns">
    <ul class="list wide">
      for account in @everyone.sorted_by(it => (it.has_left, it.profile.name[..])) {
        <PersonRow account={account}/>
      }
    </ul>
    <InvitationForm/>
  </div>
}

view InvitationForm() {
  <form
    class="card"
    on.submit={
      await Server.people.invite(form)
      form.reset()
      toasts.show("The invitation is on its way.", kind: :success)
    }
  >
    <h2>"Invite someone"</h2>
    <Field label="Their name" name="name" required autocomplete="off"/>
    <Field label="Their constituency" name="constituency" autocomplete="off"/>
    <Field label="Their email" name="email" type="email" required autocomplete="off"/>
    <label>
      "Their role"
      <select name="role">
        <option value="member">"Member"</option>
        <option value="clerk">"Clerk, who sees every question"</option>
      </select>
    </label>
    <footer><button class="primary">"Invite"</button></footer>
  </form>
}

view PersonRow(account: Account) {
  live profile = account.profile
  var is_editing = false

  <li>
    <Avatar name={@profile.name}/>
    <div class.muted={account.has_left}>
      <strong>{@profile.name}</strong>
      <small>
        if not @profile.constituency.is_blank() { "{@profile.constituency} · " }
        {account.email}
      </small>
    </div>
    if account.role is :clerk { <span class="badge primary">"Clerk"</span> }
    if account.is_invited { <span class="badge warning">"Invited"</span> }
    if account.has_left { <span class="badge">"Left"</span> }
    <menus.Menu class="ghost icon" aria-label="Manage {@profile.name}">
      view label() { <Icon name={icons.ellipsis}/> }
      <MenuItem on.click={@is_editing = true}>"Edit name"</MenuItem>
      if not account.is_mine { <AccountActions account={account}/> }
    </menus.Menu>
    if @is_editing {
      <ProfileEditor account={account} on.close={@is_editing = false}/>
    }
  </li>
}

view AccountActions(account: Account) {
  if account.role is :clerk {
    <MenuItem on.click={await Server.people.set_role(account.id, :member)}>
      "Make a member"
    </MenuItem>
  } else {
    <MenuItem on.click={make_clerk(account)}>"Make a clerk"</MenuItem>
  }
  if account.is_invited {
    <MenuItem on.click={invite_again(account)}>"Send the invitation again"</MenuItem>
    <MenuItem on.click={await Server.people.cancel_invitation(account.id)}>
      "Cancel the invitation"
    </MenuItem>
  } else {
    <MenuItem on.click={await Server.people.set_left(account.id, not account.has_left)}>
      if account.has_left { "Reinstate" } else { "Mark as having left" }
    </MenuItem>
  }
}

action invite_again(account: Account) {
  queue if running

  await Server.people.invite(account.profile, account.email, account.role)
  toasts.show("The invitation is on its way.", kind: :success)
}

action make_clerk(account: Account) {
  skip if running

  detail = "They'll see every member's questions, can't ask their own, and can remove you."
  if await dialog.confirm(
    "Make {account.profile.name} a clerk?",
    detail,
    accept: "Make them a clerk",
  ) {
    await Server.people.set_role(account.id, :clerk)
  }
}

view ProfileEditor(account: Account, on.close) {
  var draft = Draft.of(account.profile)

  <FormDialog title="Edit a name" on.close={on.close()}>
    <form
      edits={edit @draft}
      key={account.id}
      on.submit={
        await Server.people.update(account.id, form)
        on.close()
      }
    >
      <Field label="Name" value={edit @draft.name} required/>
      <Field label="Constituency" value={edit @draft.constituency}/>
      <p class="muted">"Papers that are already published keep the old name."</p>
      <FormButtons submit="Save" on.cancel={on.close()}/>
    </form>
  </FormDialog>
}
