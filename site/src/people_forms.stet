// The dialogs on the People screen.
import editing { Draft }
import text_search
import widgets/combobox
import widgets/dialog
import widgets/toasts
import ../../src/people { Person }
import ../../src/profiles
import ../../src/roles { Role }
import ./layout { Field }

pub table role_label(role: Role) -> Str {
  :member => "Employee"
  :staff  => "Organizer"
  :admin  => "Admin"
}

pub view InviteDialog(is_admin: Bool, on.close) {
  <dialog.Dialog aria-label="New invitation" on.close={on.close()}>
    <form
      on.submit={
        await Server.people.invite(form)
        toasts.show("The invitation is on its way.", kind: :success)
        on.close()
      }
    >
      <h2>"Invite someone"</h2>
      <Field label="Their name" name="name" required autocomplete="off"/>
      <Field label="Their email" name="email" type="email" required autocomplete="off"/>
      <label>
        "Their role"
        <select name="role">
          for role in Role.all.filter(it => is_admin or it is :member) key role {
            <option value={role}>{role_label(role)}</option>
          }
        </select>
      </label>
      if is_admin {
        <p class="muted">
          "An organizer runs the review. An admin also gives roles, and can demote or disable any other admin, including you."
        </p>
      }
      <footer>
        <button type="button" on.click={on.close()}>"Cancel"</button>
        <button class="primary">"Invite"</button>
      </footer>
    </form>
  </dialog.Dialog>
}

fn as_option(person: Person) -> combobox.Option {
  combobox.Option { value: person.id, label: "{person.name} ({person.email})" }
}

pub view DetailsDialog(person: Person, everyone: [Person], on.close) {
  var draft = Draft.of(person.details)
  var search = ""
  live saved_manager =
    everyone.first_where(other => other.id == person.details.manager_id).map(as_option)
  live managers = everyone
    .filter(other => other.id != person.id and not other.is_disabled)
    .map(as_option)
    .filter(option => text_search.contains(option.label, @search))

  <dialog.Dialog aria-label="Details" on.close={on.close()}>
    <form
      edits={edit @draft}
      key={person.id}
      on.submit={
        await Server.profiles.set_details(person.id, form)
        on.close()
      }
    >
      <h2>{person.name}</h2>
      <Field label="Their name" value={edit @draft.name} required/>
      <Field label="Their job title" value={edit @draft.job_title}/>
      <div>
        <label>
          "Reports to"
          <combobox.SelectField
            value={edit @draft.manager_id}
            options={@managers}
            saved={@saved_manager}
            placeholder="No manager"
            on.search={@search = value}
          />
        </label>
      </div>
      <footer>
        <button type="button" on.click={on.close()}>"Cancel"</button>
        <button class="primary">"Save"</button>
      </footer>
    </form>
  </dialog.Dialog>
}
