// Choosing a staff list, and applying it once its preview has been seen.
import icons { Icon }
import uploads
import widgets/dialog
import ../../share/list_limits { max_bytes, max_people, too_large }
import ../../src/imports { Counts, Preview }
import ./import_preview { ProblemTable, ProposalView }

// The file is read once, so what's applied is what was previewed, even if it's saved again since.
data Chosen { name: Text, bytes: List<u8> }

pub view ImportDialog(on.done: Counts, on.close) {
  var chosen: Chosen? = none
  var is_whole_company = false
  var preview: Preview? = none
  var refusal = ""

  action choose(file: File) {
    restart if running

    show_preview.stop()
    (@chosen, @preview, @refusal) = (none, none, "")
    if Files.size(file) > max_bytes {
      @refusal = too_large
    } else if await Files.read_bytes(file) is some(bytes) {
      @chosen = Chosen { name: Files.name(file), bytes }
      show_preview()
    } else {
      @refusal = "That file couldn't be opened. Choose it again."
    }
  }

  // The old preview goes first, so Apply is never beside one of another list or another tick.
  action show_preview(reason: Text = "") {
    restart if running

    list = @chosen else return
    (@preview, @refusal) = (none, reason)
    @preview = await Server.imports.preview(list.bytes, @is_whole_company) catch e {
      @refusal = e.message
      return
    }
  }

  action apply(fingerprint: Text) {
    skip if running

    list = @chosen else return
    done = await Server.imports.apply(list.bytes, @is_whole_company, fingerprint) catch e {
      if e.code == "outdated" {
        show_preview(reason: "{e.message} Here is a fresh preview.")
      } else {
        @refusal = e.message
      }

      return
    }

    await on.done(done)
  }

  <dialog.AlertDialog
    class="import"
    aria-label="Import the staff list"
    on.close={if not apply.running { on.close() }}
  >
    <h2>"Import the staff list"</h2>
    if not @refusal.is_empty() { <p class="alert warning" role="alert">{@refusal}</p> }
    <div class="stack import-body">
      <div class="row">
        <uploads.FileButton
          accept=".csv,text/csv"
          multiple={false}
          disabled={apply.running}
          on.files={for file in value { choose(file) }}
        >
          <Icon name={icons.file_spreadsheet}/>"Choose a file"
        </uploads.FileButton>
        if @chosen is some(list) { <b>{list.name}</b> }
      </div>
      <div>
        <label>
          <input
            type="checkbox"
            data-never-store=""
            aria-describedby="whole-company"
            disabled={apply.running}
            checked={@is_whole_company}
            on.change={
              @is_whole_company = checked
              show_preview()
            }
          />
          "This is the whole company"
        </label>
        <small id="whole-company" class="muted">
          "If so, everyone who isn't listed is disabled."
        </small>
      </div>
      match @preview {
        some(:problems(problems)) => <ProblemTable problems={problems}/>
        some(:ready(proposal)) => <ProposalView proposal={proposal}/>
        none => if show_preview.running {
          <p class="muted" role="status">"Reading the list…"</p>
        } else {
          <p class="muted">
            "Save your spreadsheet as “CSV UTF-8”, with up to {max_people.with_commas()} people. It needs the columns Name and Email, and may have Job title and Manager, which holds an email address. Nothing changes until you apply it."
          </p>
        }
      }
    </div>
    <footer>
      <button type="button" disabled={apply.running} on.click={on.close()}>"Cancel"</button>
      <button
        class="primary"
        disabled={@preview is not some(:ready(_)) or apply.running}
        on.click={if @preview is some(:ready(proposal)) { apply(proposal.fingerprint) }}
      >
        "Apply"
      </button>
    </footer>
  </dialog.AlertDialog>
}

pub fn summary(done: Counts) -> Text {
  parts = [
    (done.invited, "invited"),
    (done.changed, "changed"),
    (done.enabled, "enabled"),
    (done.disabled, "disabled"),
    (done.kept, "kept"),
    (done.unchanged, "unchanged"),
  ]
    .filter(((count, _)) => count > 0)
    .map(((count, word)) => "{count.with_commas()} {word}")
  var text: Text = "The list was applied: {parts.join(", ")}."
  if done.declined is some(count) and count > 0 {
    text.add(" {count.with_noun("name was", "names were")} declined in the open review.")
  }

  text
}
