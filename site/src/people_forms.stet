// The dialogs that invite someone, and that change their role and languages.
import editing { Draft }
import widgets/dialog
import widgets/toasts
import ../../share/roles { Role }
import ../../src/languages { Language }
import ../../src/people { Job, Person }
import ./layout { Field }

pub view InviteDialog(choices: List<Language>, is_admin: Bool, on.close) {
  var draft = Draft.of(Job { role: :checker, language_ids: [] })

  <dialog.Dialog aria-label="Invitation" on.close={on.close()}>
    <form
      edits={edit @draft}
      key={1}
      on.submit={
        await Server.people.invite(form)
        toasts.show("The invitation is on its way.", kind: :success)
        on.close()
      }
    >
      <h2>"Invite someone"</h2>
      <Field label="Their name" name="name" required autocomplete="off"/>
      <Field label="Their email" name="email" type="email" required autocomplete="off"/>
      <JobFields
        job={edit @draft}
        offered={Role.all.filter(role => is_admin or not role.is_editor())}
        choices={choices}
      />
      <footer>
        <button type="button" on.click={on.close()}>"Cancel"</button>
        <button class="primary">"Send invitation"</button>
      </footer>
    </form>
  </dialog.Dialog>
}

pub view JobDialog(person: Person, choices: List<Language>, is_admin: Bool, on.close) {
  var draft = Draft.of(person.job)

  <dialog.Dialog aria-label="{person.name}'s job" on.close={on.close()}>
    <form
      edits={edit @draft}
      key={person.id}
      on.submit={
        await Server.people.change_job(person.id, form)
        on.close()
      }
    >
      <h2>{person.name}</h2>
      <JobFields
        job={edit @draft}
        offered={Role.all.filter(role => is_admin or role == person.job.role)}
        choices={choices}
      />
      <footer>
        <button type="button" on.click={on.close()}>"Cancel"</button>
        <button class="primary">"Save"</button>
      </footer>
    </form>
  </dialog.Dialog>
}

view JobFields(edit job: Draft<Job>, offered: List<Role>, choices: List<Language>) {
  <div>
    <label>
      "Their role"
      <select value={edit @job.role} disabled={offered.size == 1}>
        for role in offered key role { <option value={role.name}>{role.label}</option> }
      </select>
    </label>
    if @job.role.value() is some(role) { <small class="muted">{duties(role)}</small> }
  </div>
  if @job.role.value() is some(:checker | :translator) {
    <fieldset>
      <legend>"Their languages"</legend>
      if choices.is_empty() {
        <small class="muted">"There are no languages yet. You can choose theirs later."</small>
      }
      for language in choices {
        <label>
          <input type="checkbox" value={language.id} checked={edit @job.language_ids}/>
          {language.name}
        </label>
      }
    </fieldset>
  }
}

table duties(role: Role) -> Str {
  :checker    => "Turns renderings back into English, without seeing the original."
  :translator => "Reads the originals, and renders them in their languages."
  :editor     => "Writes the phrases, and approves or returns each rendering."
  :admin      => "An editor who also gives out roles, and can demote or disable you."
}
