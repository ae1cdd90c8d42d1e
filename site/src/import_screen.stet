// Bringing an audit in from a spreadsheet: choosing the sheet, previewing it and saving it.
import calls
import icons { Icon }
import uploads
import ../../share/sheet_size
import ../../src/import_plan { Entry }
import ../../src/imports { Outcome, Preview }
import ../../src/teams
import ./import_preview { PreviewTable }
import ./layout { Shell }

view ImportScreen() at "/pages/import" in Shell {
  live my_teams = await Server.teams.mine()

  <title>"Import an audit"</title>
  <hgroup>
    <h1>"Import an audit"</h1>
    <p>"Register pages and say what they show, from a spreadsheet."</p>
  </hgroup>
  if @my_teams.is_empty() {
    <p class="empty">"You aren't in a team, so you have no pages to import."</p>
  } else {
    <Importer/>
  }
}

type Source = pasted(Text) | chosen(File)

// A preview is kept with its own text, and doesn't follow the server, so that Save sends what the
// editor has read.
data Previewed { name: Text, text: Text, preview: Preview }

type Stage = choosing | previewed(Previewed) | saved(Outcome)

view Importer() {
  var pasted = ""
  var stage = Stage.choosing
  var refusal = ""
  var is_saving = false

  action open(source: Source) {
    restart if running

    (@stage, @refusal) = (:choosing, "")
    await show_preview(source) catch e { @refusal = e.message }
  }

  fn show_preview(source: Source) {
    (name, text) = await read(source)
    @stage = :previewed(Previewed { name, text, preview: await Server.imports.preview(text) })
  }

  fn save(shown: Previewed) {
    @is_saving = true
    on_exit(() => { @is_saving = false })
    outcome = await Server.imports.save(shown.text, entries_of(shown.preview)) catch e {
      if e.code != "preview_again" { fail e }
      (@stage, @refusal) = (:choosing, e.message)
      @stage = :previewed(Previewed { ..shown, preview: await Server.imports.preview(shown.text) })
      return
    }

    (@stage, @refusal, @pasted) = (:saved(outcome), "", "")
  }

  fn forget_preview() {
    open.stop()
    (@stage, @refusal) = (:choosing, "")
  }

  <fieldset class="stack sheet-source" disabled={@is_saving} data-never-store="">
    <Instructions/>
    <label>
      "Cells from your spreadsheet"
      <textarea
        spellcheck="false"
        placeholder="Paste them here, with the row of column names"
        value={@pasted}
        on.input={
          @pasted = value
          forget_preview()
        }
      ></textarea>
    </label>
    <div class="row">
      <button disabled={@pasted.is_empty()} on.click={open(:pasted(@pasted))}>"Preview"</button>
      <span class="muted">"or"</span>
      <uploads.FileButton
        accept=".csv,text/csv"
        multiple={false}
        on.files={for file in value { open(:chosen(file)) }}
      >
        "Choose a CSV file"
      </uploads.FileButton>
      if open.running {
        <span class="spinner" role="status" aria-label="Reading the sheet"></span>
      }
    </div>
  </fieldset>
  if not @refusal.is_empty() { <p class="alert danger" role="alert">{@refusal}</p> }
  match @stage {
    :choosing => {}
    :previewed(shown) => <PreviewSection shown={shown} on.save={await save(shown)}/>
    :saved(outcome) => <SavedNotice outcome={outcome}/>
  }
}

// Gives what to call the sheet, and its text.
fn read(source: Source) -> (Text, Text) {
  match source {
    :pasted(text) => {
      sheet_size.check(text.size)
      ("the pasted cells", text)
    }
    :chosen(file) => {
      sheet_size.check(Files.size(file))
      text = await Files.read_text(file) else fail calls.invalid(
        "That file can't be read. Save it as “CSV UTF-8”, and choose it again."
      )
      (Files.name(file), text)
    }
  }
}

fn entries_of(preview: Preview) -> List<Entry> {
  preview.rows.filter_map(row => if row.verdict is :accepted(entry, _) { entry } else { none })
}

view Instructions() {
  <ul class="muted">
    <li>
      "The first row names the columns. " <b>"Address"</b> ", " <b>"Fact"</b> " and " <b>"Shows"</b>
      " are required. Title, Team, Office and Where are optional, but a new page needs a Title."
    </li>
    <li>"A row whose Shows is blank is skipped, so you can fill in a download from Pages."</li>
    <li>
      "If a page shows the official value, just write " <b>"ok"</b>
      " under Shows. In a download, that's the value under In force."
    </li>
    <li>"Write a date as 15 January 2027 or 2027-01-15."</li>
  </ul>
}

view PreviewSection(shown: Previewed, on.save) {
  live rows = shown.preview.rows
  live problems = @rows.count(it => it.verdict is :refused(_))
  live not_current = @rows.count(it => it.verdict is not :accepted(_, :current))
  live skipped = shown.preview.skipped

  <section class="import-preview">
    <header>
      <hgroup>
        <h2>"Preview of {shown.name}"</h2>
        <p role="status">
          if @problems > 0 {
            "{@problems.with_noun("row has a problem", "rows have problems")}. Correct the sheet, and try again."
          } else if @rows.is_empty() {
            "There's nothing to save."
          } else {
            "{@rows.size.with_noun("row is", "rows are")} ready"
            if @not_current > 0 { ", and {@not_current.with_noun("isn't", "aren't")} current" }
            ". Nothing is saved yet."
          }
          if @skipped > 0 { " {@skipped.with_noun("row is", "rows are")} skipped." }
        </p>
      </hgroup>
      if @problems == 0 and not @rows.is_empty() {
        <button class="primary" on.click={await on.save()}>"Save"</button>
      }
    </header>
    if not @rows.is_empty() { <PreviewTable planned={@rows}/> }
  </section>
}

view SavedNotice(outcome: Outcome) {
  live pages = outcome.pages_registered.with_noun("page", "pages")
  live recorded = outcome.values_recorded.with_noun("value", "values")

  <p class="alert success" role="status">
    <Icon name={icons.circle_check}/>
    "Saved: {@pages} registered, {@recorded} recorded, {outcome.to_change_now.with_commas()} to change now."
  </p>
  <div class="row">
    if outcome.to_change_now > 0 { <a class="button primary" href="/">"See what to change"</a> }
    <a class="button" href="/pages">"Go to your pages"</a>
  </div>
}
