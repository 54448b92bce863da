// The card that opens when a brother is clicked, and the row of names that stands for the choir.
import browser
import icons { Icon }
import extra/sortable { Sortable }
import widgets/dialog
import ./art/colors { color_of }
import ./art/portrait { draw_portrait }
import ./rules/calendar { season_of }
import ./rules/cast { Brother }
import ./state/commands
import ./state/dialogs
import ./state/watching

pub view Card(brother: Brother) {
  live has_hiccup = watching.shown.year.outbreak.has(brother)
  live is_waiting = watching.shown.year.is_waiting(brother)
  live is_too_soon = watching.shown.year.is_too_soon_to_cure(brother)
  live cure = season_of(watching.shown.year.tick).cure

  <dialog.Dialog class="brother" aria-label={brother.title()} on.close={dialogs.choose(none)}>
    <div class="likeness">
      <canvas
        width="260"
        height="360"
        aria-hidden="true"
        on.mount={
          draw_portrait(element, brother, @has_hiccup)
          element.on_contextrestored(_ => draw_portrait(element, brother, @has_hiccup))
        }
      ></canvas>
      <div class="stack">
        <h2>{brother.title()}</h2>
        <p>
          "He {brother.duty}. "
          if @has_hiccup {
            "He has the hiccup, and is bearing it well."
          } else {
            "He is quite well, thank you."
          }
        </p>
        if watching.is_looking_back {
          if @is_waiting { <p>"Agnes is bringing his cure."</p> }
          <p>"You're looking back, so this is how he was."</p>
        } else {
          <button
            class="offer"
            disabled={@is_waiting or @is_too_soon}
            on.click={commands.order(:cure(brother))}
          >
            if @is_waiting {
              "Agnes is bringing his cure"
            } else if @is_too_soon {
              "Wait for his first hiccup"
            } else {
              "Offer {@cure}"
            }
          </button>
        }
        if watching.shown.year.volunteer == brother {
          <p>"He has volunteered to have it next."</p>
          if watching.shown.year.is_protected(brother) {
            <p>"His cure is keeping it off him for now."</p>
          } else {
            <p>
              "It will come when someone close by hiccups. In the choir, that means the next stall."
            </p>
          }
        } else if not @has_hiccup and not watching.is_looking_back {
          <button class="volunteer" on.click={commands.order(:volunteer(brother))}>
            "Let him have it next"
          </button>
        }
      </div>
    </div>
    if not watching.is_looking_back { <Stalls brother={brother}/> }
    <button class="icon close" aria-label="Leave him be" on.click={dialogs.choose(none)}>
      <Icon name={icons.x}/>
    </button>
  </dialog.Dialog>
}

view Stalls(brother: Brother) {
  <p>"Or move him to another stall. The others will shuffle along."</p>
  <div class="stalls">
    for stall, sitter in watching.shown.year.choir.seats key stall {
      <button
        aria-label="Stall {stall + 1}, where {sitter.called} sits"
        disabled={sitter == brother}
        style.--habit={color_of(sitter)}
        on.click={commands.order(:move(brother, stall))}
      >
        <Bubble brother={sitter}/>
        <strong>"{stall + 1}"</strong>
        {sitter.called}
      </button>
    }
  </div>
}

pub view ChoirRow() {
  if watching.is_looking_back {
    <ul class="choir fixed" aria-label="The choir stalls">
      for brother in watching.shown.year.choir.seats { <li><Name brother={brother}/></li> }
    </ul>
  } else {
    <MovableChoirRow/>
  }
}

view MovableChoirRow() {
  <Sortable
    class="choir"
    items={watching.shown.year.choir.seats}
    id={brother => brother}
    name={brother => brother.called}
    label="The choir stalls"
    flow={:across}
    on.move={commands.order(:move(value.id, value.to.index))}
  >
    view row(brother) { <Name brother={brother}/> }
  </Sortable>
}

view Name(brother: Brother) {
  <button class="name" style.--habit={color_of(brother)} on.click={dialogs.choose(brother)}>
    {brother.called}
  </button>
  <Bubble brother={brother}/>
  if watching.shown.year.volunteer == brother {
    <span class="hand" role="img" aria-label="{brother.called} has volunteered to have it next">
      <Icon name={icons.hand}/>
    </span>
  }
}

view Bubble(brother: Brother) {
  if watching.shown.year.outbreak.has(brother) {
    <span class="bubble" role="img" aria-label="{brother.called} has the hiccup"></span>
  }
}
