// The part of a journey's form in which its screens are chosen and put in order.
import editing { Draft }
import icons { Icon }
import text_search
import extra/sortable { Sortable }
import widgets/combobox
import ../../share/board { Board, Screen, ScreenId, Steps }

// A journey may visit a screen twice, so a step is known by its screen and by which visit it is.
data Step { id: Text, position: Int, name: Text }

fn listed_steps(board: Board, screen_ids: [ScreenId]) -> List<Step> {
  var listed = List<Step>()
  for position, id in screen_ids {
    visit = screen_ids[..position].count(earlier => earlier == id)
    listed.push(Step { id: "{id}/{visit}", position, name: board.screen_name(id) })
  }

  listed
}

pub view StepPicker(board: Board, edit steps: Draft<Steps>) {
  live listed = listed_steps(board, @steps.filter_map(step => step.value()))

  <fieldset class="steps" tabindex="-1" form-part={edit @steps}>
    <legend>"Steps"</legend>
    if @listed.is_empty() {
      <p class="empty">"Choose the screen that the shopper starts on."</p>
    }
    <Sortable
      items={@listed}
      id={step => step.id}
      name={step => step.name}
      label="Steps"
      on.move={@steps.insert(value.to.index, @steps.remove(value.from.index))}
    >
      view row(step) {
        <span class="step-number">"{step.position + 1}"</span>
        <span class="step-name">{step.name}</span>
        <button
          type="button"
          class="ghost icon small"
          aria-label="Remove step {step.position + 1}"
          on.click={_ = @steps.remove(step.position)}
        >
          <Icon name={icons.x}/>
        </button>
      }
    </Sortable>
    <ScreenSearch screens={board.screens} on.pick={@steps.add().set(value.id)}/>
  </fieldset>
}

view ScreenSearch(screens: [Screen], on.pick: Screen) {
  var search = ""
  live matches = screens.filter(it => text_search.contains("{it.name} {it.area}", @search))

  <combobox.Combobox
    aria-label="Add a step"
    placeholder="Add a step: type a screen's name"
    mode={:auto_highlight}
    no_options="No screen has that name. Add it on the Screens page first."
    text={@search}
    options={@matches}
    on.input={@search = value}
    on.pick={
      on.pick(value)
      @search = ""
    }
  >
    view row(screen) {
      {screen.name} <small class="muted">" {screen.area}"</small>
    }
  </combobox.Combobox>
}
