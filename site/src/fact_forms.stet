// The forms with which an office keeps its facts.
import router
import ../../share/values { Kind }
import ../../src/facts
import ../../src/teams { ListedTeam }
import ./forms { Field, FormButtons, FormDialog, TeamOptions, ValueField }

pub view NewFactDialog(offices: List<ListedTeam>, on.close) {
  var kind = Kind.fee

  <FormDialog title="Add a fact" on.close={on.close()}>
    <form
      on.submit={
        id = await Server.facts.add(form)
        router.push("/facts/{id}")
      }
    >
      <Field
        label="Name"
        name="name"
        placeholder="Such as “Application deadline”"
        required
        autofocus
      />
      <label>
        "Kind"
        <select name="kind" value="fee" on.change={@kind = Kind.from_name(value) else :fee}>
          for choice in Kind.all { <option value={choice.name}>{choice.label}</option> }
        </select>
      </label>
      <ValueField label="Value in force today" kind={@kind}/>
      <label hidden={offices.size == 1}>
        "Kept by"
        <select name="office_id"><TeamOptions choices={offices}/></select>
      </label>
      <label>"Guidance for editors (optional)" <textarea name="note"></textarea></label>
      <FormButtons submit="Add" on.cancel={on.close()}/>
    </form>
  </FormDialog>
}
