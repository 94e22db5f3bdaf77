// The part of a motion's form that says which earlier decision it replaces or cancels.
import editing { Draft }
import text_search
import widgets/combobox { Option }
import ../../share/calendar { day_text }
import ../../share/proceedings { Effect }
import ../../src/minutes { Minutes }
import ../../src/motions { Original, Proposal }
import ../../src/succession { Target }

pub fn target_label(target: Target) -> Text {
  title: Text = target.wording?.title else "Closed business"
  number = target.number else return "{title} ({day_text(target.date)}, not yet approved)"
  "Decision {number}: {title}"
}

fn option_for(target: Target) -> Option {
  Option { value: target.motion_id, label: target_label(target) }
}

pub view TargetFields(meeting: Minutes, edit proposal: Draft<Proposal>) {
  live standing = Server.succession.targets(meeting.id)
  live chosen = ((@standing else []) + meeting.motions.filter_map(it => it.target)).first_where(
    it => it.motion_id == @proposal.target_id.value()
  )
  var search = ""

  <label>
    "Effect"
    <select value={edit @proposal.effect}>
      <option value="">"Makes a new decision"</option>
      for effect in Effect.all {
        <option value={effect.name}>"{effect.present} an earlier decision"</option>
      }
    </select>
  </label>
  if not @proposal.effect.text().is_empty() {
    <div class="labelled">
      <label for="target">"Earlier decision"</label>
      <combobox.SelectField
        id="target"
        placeholder="Search by title or number"
        no_options="No decision that can be ended matches."
        value={edit @proposal.target_id}
        saved={@chosen.map(option_for)}
        options={@standing.map(
          all => all.map(option_for).filter(it => text_search.contains(it.label, @search))
        )}
        on.search={@search = value}
      />
      if @chosen is some(target) and @proposal.effect.text() == Effect.replaces.name {
        <CopyWording target={target} proposal={edit @proposal}/>
      }
    </div>
  }
}

view CopyWording(target: Target, edit proposal: Draft<Proposal>) {
  fn copy_wording() {
    wording = target.wording else return
    @proposal.title.set(wording.title)
    @proposal.text.set(wording.text)
    @proposal.originals.push(Draft.of(Original {
      motion_id: target.motion_id,
      kept_from: target.hidden_from,
    }))

    // A copy of closed or withdrawn wording mustn't be published by an oversight.
    if target.copy_starts_closed { @proposal.is_closed.set(true) }
  }

  if target.wording is not none and @proposal.text.text().is_blank() {
    <div>
      <button type="button" class="link" on.click={copy_wording()}>"Start from its wording"</button>
    </div>
  }
}
