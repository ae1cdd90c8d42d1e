// The forms with which editors keep their pages.
import editing { Draft }
import router
import ../../src/pages { OpenPage }
import ../../src/teams { ListedTeam }
import ./forms { Field, FormButtons, FormDialog, TeamOptions }

pub view NewPageDialog(my_teams: List<ListedTeam>, on.close) {
  <FormDialog title="Register a page" on.close={on.close()}>
    <form
      on.submit={
        id = await Server.pages.register(form)
        router.push("/pages/{id}")
      }
    >
      <Field label="Title" name="title" required autofocus/>
      <Field label="Web address" name="address" inputmode="url" required/>
      <label hidden={my_teams.size == 1}>
        "Kept by"
        <select name="team_id"><TeamOptions choices={my_teams}/></select>
      </label>
      <FormButtons submit="Register" on.cancel={on.close()}/>
    </form>
  </FormDialog>
}

pub view EditPageDialog(opened: OpenPage, on.close) {
  var draft = Draft.of(opened.details)
  live all_teams = Server.teams.list()

  <FormDialog title="Edit the page" on.close={on.close()}>
    <form
      edits={edit @draft}
      key={opened.page.id}
      on.submit={
        await Server.pages.update(opened.page.id, form)
        on.close()
      }
    >
      <Field label="Title" value={edit @draft.title} required autofocus/>
      <Field label="Web address" value={edit @draft.address} inputmode="url" required/>
      if @all_teams is some(listed) {
        <label>
          "Kept by" <select value={edit @draft.team_id}><TeamOptions choices={listed}/></select>
        </label>
      }
      if @draft.team_id.text() != opened.details.team_id {
        <p class="alert warning">"Only that team will be able to change it, or to hand it back."</p>
      }
      <FormButtons submit="Save" on.cancel={on.close()}/>
    </form>
  </FormDialog>
}
