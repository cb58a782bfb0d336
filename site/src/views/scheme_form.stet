import calls
import widgets/dialog
import ../rules/candidate { Candidate }
import ../rules/catalogue { is_listed }
import ../rules/draft { Draft }
import ../rules/fill { fill_gaps }
import ../rules/lantern { LanternName }
import ../rules/light { all_working }
import ../rules/option { Option }
import ../rules/project { Gone, NameOfLantern, NameTaken }
import ../rules/scheme { Scheme }
import ../rules/scoring { full_marks }
import ../rules/street { Street }
import ../state/desk
import ../words/schemes
import ../words/units
import ./forms { SaveOrCancel, ask_before_leaving, gone_message }
import ./strip { Key, Strip }

const lantern_gone =
  "One of its lanterns has been renamed or deleted in another tab. Choose another."

// Edits a scheme, or adds one to the chosen street if there's no `existing` scheme.
pub view SchemeForm(existing: Scheme?, on.close) {
  var draft = Draft(desk.project, existing)
  live street = @draft.street(desk.project)
  live scheme = @draft.scheme(desk.project)
  live preview = desk.project.preview(@scheme, @street)

  task watch_street {
    restart on @street

    @draft.catch_up_with(@street)
  }

  task guard_choices {
    run while @draft.has_unsaved_choices(desk.project)

    ask_before_leaving()
  }

  fn save(name: LanternName) {
    if @preview is none {
      fail calls.invalid("It can't be saved with a lantern that has gone.")
    }

    named = Scheme { ..@scheme, name: name.trim() }
    old_name = @draft.replaces
    desk.change(it => it.save_scheme(named, replaces: old_name)) catch problem {
      match problem {
        NameTaken(_) =>
          fail calls.invalid("Another scheme on this street has this name.", field: "name")
        NameOfLantern(_) => fail calls.invalid("A lantern has this name.", field: "name")
        Gone(_) => fail calls.invalid(gone_message)
      }
    }

    on.close()
  }

  <dialog.AlertDialog class="wide-form" aria-label="Scheme" on.close={on.close()}>
    // allow(unchecked-edit): Only what she has chosen can differ from what's saved.
    <form id="scheme-form" on.submit={save(form)}>
      <h2>
        if @draft.replaces is some(name) { "Edit {name}" } else { "New scheme for {@street.name}" }
      </h2>
      <div class="fields">
        <div><label>"Name" <input name="name" value={@draft.replaces}/></label></div>
        <label>
          "Main lantern"
          <LanternSelect
            label="Main lantern"
            chosen={@scheme.lanterns().main}
            on.choose={@draft.set_main(value)}
          />
        </label>
      </div>
      <div class="each-column">
        for column in @street.in_order() key column {
          number = @street.number_of(column)
          <label>
            <span>
              "Column {number} "
              <small>"{units.metres(column.position)}, {column.side.name}"</small>
            </span>
            <LanternSelect
              label="Lantern on column {number}"
              chosen={@scheme.lanterns().on(column)}
              on.choose={@draft.put(value, column, desk.project)}
            />
          </label>
        }
      </div>
      if @preview is some(option) {
        <Fill
          candidate={option.candidate}
          street={@street}
          on.fill={@draft.take_fill(value, desk.project)}
        />
        <Preview option={option} street={@street}/>
      } else {
        <p class="alert warning">{lantern_gone}</p>
      }
      <SaveOrCancel form_id="scheme-form" on.cancel={on.close()}/>
    </form>
  </dialog.AlertDialog>
}

view LanternSelect(label: Str, chosen: LanternName, on.choose: LanternName) {
  <select aria-label={label} value={chosen} on.change={on.choose(value)}>
    if not is_listed(desk.project.catalogue, chosen) {
      <option value={chosen}>"{chosen} (gone)"</option>
    }
    for listing in desk.project.catalogue key listing.lantern.name {
      <option value={listing.lantern.name}>{listing.lantern.name}</option>
    }
  </select>
}

view Fill(candidate: Candidate, street: Street, on.fill: Candidate) {
  var name = ""
  var note = ""
  live fillers = desk.project.catalogue
    .map(it => it.lantern)
    .filter(it => it.name != candidate.lanterns.main.name)
  live chosen = @fillers.first_where(it => it.name == @name) else @fillers.first()

  task clear_note {
    restart on candidate, street, desk.brief, @chosen

    @note = ""
  }

  fn fill() {
    filler = @chosen else return
    match fill_gaps(street, candidate, filler, desk.brief) {
      none => @note = "{filler.name} can't fill the gaps."
      some(filled) if filled == candidate => @note = "There are no gaps to fill."
      some(filled) => on.fill(filled)
    }
  }

  if @chosen is some(filler) {
    <div class="fill">
      <label>
        "Fill with"
        <select aria-label="Fill with" value={filler.name} on.change={@name = value}>
          for other in @fillers { <option value={other.name}>{other.name}</option> }
        </select>
      </label>
      <button type="button" on.click={fill()}>"Fill the gaps"</button>
      <p role="status">{@note}</p>
    </div>
  }
}

view Preview(option: Option, street: Street) {
  live candidate = option.candidate

  (minimum, weights) = (desk.brief.minimum, desk.brief.weights)

  <div class="preview">
    <p class="mixture">{schemes.what_goes_where(@candidate, street, desk.project.catalogue)}</p>
    <Strip
      street={street}
      candidate={@candidate}
      night={all_working}
      survey={option.at_full}
      minimum={minimum}
      orientation={:level}
    >
      view marker(column) { <span class="lamp">"{street.number_of(column)}"</span> }
    </Strip>
    <p class="outcome" aria-live="polite">
      <span class="darkness">{units.darkness(option.at_full, minimum)}</span>
      if desk.brief.holds_when_dimmed {
        <span class="darkness">"{units.darkness(option.when_dimmed, minimum)} late at night"</span>
      }
      <span class="end">
        "Total "
        <strong class="total">"{option.tally(weights).total}"</strong>
        " out of {full_marks}"
      </span>
    </p>
    <Key minimum={minimum} has_mixture={@candidate.is_mixed()}/>
  </div>
}
