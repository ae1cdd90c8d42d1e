// The forms with which an office keeps its facts.
import editing { Draft }
import router
import ../../share/values { Kind }
import ../../src/facts { OpenFact }
import ../../src/teams { ListedTeam }
import ./forms { Field, FormButtons, FormDialog, TeamOptions, ValueField }

pub view NewFactDialog(offices: List<ListedTeam>, on.close) {
  var kind = Kind.fee

  <FormDialog title="Add a fact" on.close={on.close()}>
    // allow(unchecked-edit): This only adds a fact.
    <form
      on.submit={
        id = await Server.facts.add(form)
        router.push("/facts/{id}")
      }
    >
      <Field
        label="Name"
        name="name"
        placeholder="Such as “Application deadline”"
        required
        autofocus
      />
      <label>
        "Kind"
        <select name="kind" value={edit @kind}>
          for choice in Kind.all { <option value={choice.name}>{choice.label}</option> }
        </select>
      </label>
      <ValueField label="Value in force today" kind={@kind}/>
      <label hidden={offices.size == 1}>
        "Kept by"
        <select name="office_id"><TeamOptions choices={offices}/></select>
      </label>
      <label>"Guidance for editors (optional)" <textarea name="note"></textarea></label>
      <FormButtons submit="Add" on.cancel={on.close()}/>
    </form>
  </FormDialog>
}

pub view EditFactDialog(opened: OpenFact, on.close) {
  var draft = Draft.of(opened.details)
  live all_teams = Server.teams.list()

  <FormDialog title="Edit the fact" on.close={on.close()}>
    <form
      edits={edit @draft}
      key={opened.fact.id}
      on.submit={
        await Server.facts.update(opened.fact.id, form)
        on.close()
      }
    >
      <Field label="Name" value={edit @draft.name} required autofocus/>
      <label>
        "Guidance for editors (optional)" <textarea value={edit @draft.note}></textarea>
      </label>
      if @all_teams is some(listed) {
        <label>
          "Kept by"
          <select value={edit @draft.office_id}>
            <TeamOptions choices={listed.filter(it => it.kind is :office)}/>
          </select>
        </label>
      }
      if @draft.office_id.text() != opened.details.office_id {
        <p class="alert warning">
          "Only that office will be able to change it, or to hand it back."
        </p>
      }
      <FormButtons submit="Save" on.cancel={on.close()}/>
    </form>
  </FormDialog>
}
