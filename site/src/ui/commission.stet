// What's been asked for, how its trial is going, and the choice of other maps.
import icons { Icon }
import widgets/dialog { Dialog }
import ../atlas
import ../game
import ../rules/commissions { Commission }
import ../rules/seasons { season_steps }
import ./emblem { Emblem }
import ./help { HelpButton }
import ./shield

var is_choosing = false

live depths_met = game.world.goal?.depths_met(game.world.family.survey.regions) else 0
live wet_percent = game.world.trial.wet_steps * 100 / season_steps
live dry_percent = game.world.trial.dry_steps * 100 / season_steps
live fall = game.world.fall?.sentence()

pub view Title() {
  <header>
    <h1>"Lakes Within Islands"</h1>
    <HelpButton/>
    <button
      class="icon ghost"
      aria-label="Start over"
      data-tip="Start over"
      on.click={game.begin(game.commission)}
    >
      <Icon name={icons.rotate_ccw}/>
    </button>
    <button class="small" on.click={@is_choosing = true}>"Maps"</button>
    if @is_choosing { <Chooser/> }
  </header>
}

pub view CommissionCard() {
  <section class="commission">
    if game.commission is some(commission) {
      brief = commission.brief()
      <h2>"Commission {Int(commission) + 1} · {brief.title}"</h2>
      <div class="request">
        <Emblem counts={brief.counts} depths_met={@depths_met}/>
        <p>{brief.request}</p>
      </div>
      if game.has_passed {
        <Verdict next={commission.next()}/>
      } else {
        <Progress hint={brief.hint} depth={brief.counts.size}/>
      }
    } else {
      <h2>"Open water"</h2>
      <p class="hint">"Nobody has asked for anything. How deep can you nest them?"</p>
    }
  </section>
}

view Progress(hint: Str, depth: Size) {
  <p class="hint">
    if @depths_met == depth {
      "There it is! Now it has to last through both seasons. You may move clouds, but moving earth starts the year again."
    } else {
      {hint}
    }
  </p>
  <div class="trial">
    <label class="wet">"Wet" <progress max="100" value={@wet_percent}></progress></label>
    <label class="dry">"Dry" <progress max="100" value={@dry_percent}></progress></label>
  </div>
  <div role="status">
    if @fall is some(sentence) { <p class="hint fall">{sentence}</p> }
  </div>
}

view Verdict(next: Commission?) {
  <p class="hint passed">"It lasted through rain and drought, and has its place in the atlas."</p>
  <button class="primary small" on.click={game.begin(next)}>
    if next is some(commission) {
      "Next: {commission.brief().title}"
    } else {
      "Sail for open water"
    }
  </button>
}

fn choose(commission: Commission?) {
  @is_choosing = false
  game.begin(commission)
}

view Chooser() {
  <Dialog
    class="chooser"
    aria-label="Maps"
    on.close={@is_choosing = false}
    on.click={shield.raise(event)}
  >
    <h2>"Choose a map"</h2>
    <div class="maps">
      for commission in Commission.all {
        brief = commission.brief()
        <button class="plain" aria-label={brief.title} on.click={choose(commission)}>
          <Emblem counts={brief.counts} depths_met={brief.counts.size}/>
          <strong>{brief.title}</strong>
          if atlas.has(commission) {
            <small class="success">"✓ In the atlas"</small>
          } else {
            <small>{brief.request}</small>
          }
        </button>
      }
      <button class="plain" aria-label="Open water" on.click={choose(none)}>
        <Emblem counts={[3, 1]} depths_met={2}/>
        <strong>"Open water"</strong>
        <small>"A new archipelago each time, to do with as you like."</small>
      </button>
    </div>
  </Dialog>
}
