// Plays one solution, a fold at a time.
import icons { Icon }
import ../fold { Fold }
import ../picture { Picture }
import ../profile { Profile }
import ../tricks { Step, Trick, steps }
import ./drawing { Drawing }
import ./stage { Stage }
import ./wording { fold_text, matches_text }

const time_per_fold = 1500ms

pub view Preview(profile: Profile, solution: List<Fold>, children: view()) {
  var made: Size = 0
  var is_animated = false

  // Another solution starts again from the flat sheet.
  task rewind {
    restart on solution

    jump(0, animates: false)
  }

  action play() {
    skip if running

    if @made == solution.size {
      @made = 0
      @is_animated = false
      await sleep(time_per_fold / 2)
    }

    @is_animated = true
    loop {
      @made += 1
      if @made >= solution.size { return }
      await sleep(time_per_fold)
    }
  }

  fn jump(count: Size, animates: Bool) {
    play.stop()
    @made = count
    @is_animated = animates
  }

  <Stage
    level={profile.level}
    folds={solution[..@made]}
    is_animated={@is_animated}
    next={solution.get(@made)}
  />
  <div class="controls">
    <button class="primary play" on.click={if play.running { play.stop() } else { play() }}>
      if play.running {
        <Icon name={icons.pause}/>"Pause"
      } else if @made == solution.size {
        <Icon name={icons.rotate_ccw}/>"Replay"
      } else {
        <Icon name={icons.play}/>"Play"
      }
    </button>
    <button
      class="icon ghost"
      aria-label="Step back"
      disabled={@made == 0}
      on.click={jump(@made - 1, animates: false)}
    >
      <Icon name={icons.step_back}/>
    </button>
    <button
      class="icon ghost"
      aria-label="Step forward"
      disabled={@made == solution.size}
      on.click={jump(@made + 1, animates: true)}
    >
      <Icon name={icons.step_forward}/>
    </button>
    children()
  </div>
  <ol class="steps">
    for i, step in steps(profile.level, solution) key i {
      <li>
        <button
          class="plain step"
          aria-current={if @made == i + 1 { "step" }}
          on.click={jump(i + 1, animates: true)}
        >
          <span class="thumbnail">
            <Drawing picture={Picture(profile.level, solution[..i + 1])}/>
          </span>
          <Caption profile={profile} step={step}/>
        </button>
      </li>
    }
  </ol>
}

view Caption(profile: Profile, step: Step) {
  <span class="caption">
    <span class="move">{fold_text(step.fold)}</span>
    <span class="outcome">{matches_text(step.matches(profile.level))}</span>
    for trick in Trick.all if step.shows(trick) {
      <span class="tag" class.avoidable={profile.need(trick) != :required}>{trick.label}</span>
    }
  </span>
}
