// The table on which a level is folded.
import ../fold { Crease, Fold }
import ../level { Ink, Level }
import ../motion { Area, Motion }
import ../picture { Picture }
import ../tricks { steps }
import ./drawing { Drawing, Emblem }

// Shows the level after `folds`, with a guide for the `next`. If `is_animated`, it acts out the
// last.
pub view Stage(level: Level, folds: List<Fold>, is_animated: Bool, next: Fold?, children: view()) {
  live picture = Picture(level, folds)

  <div id="stage" tabindex="-1" class="stage" class.animated={is_animated}>
    if is_animated and folds.last() is some(last) {
      <Folding
        key={folds}
        before={Picture(level, folds[..folds.size - 1])}
        fold={last}
        after={@picture}
      />
    } else {
      <div class="resting landed"><Drawing picture={@picture}/></div>
    }
    <div
      class="overlay frame"
      key={folds}
      style.--width={@picture.width}
      style.--height={@picture.height}
    >
      if next is some(fold) {
        flap = Motion(Crease { fold, width: @picture.width, height: @picture.height }).flap
        <Region class="guide {fold.edge.name}" area={flap}/>
      }
      if is_animated and steps(level, folds).last() is some(step) {
        for found in step.matches(level) {
          <Region
            class="stamp"
            area={Area { x: found.spot.x, y: found.spot.y, width: 1, height: 1 }}
          >
            <Emblem ink={found.ink} has_met/>
          </Region>
        }
      }
      children()
    </div>
    <Score level={level} met={@picture.met}/>
  </div>
}

view Score(level: Level, met: List<Ink>) {
  <div class="score">
    for pair in level.pairs key pair.ink {
      <span class="token" class.met={met.has(pair.ink)}>
        <Emblem ink={pair.ink} has_met={false}/><Emblem ink={pair.ink} has_met/>
      </span>
    }
    <span class="goal">"Fold until each pair meets"</span>
    <span class="progress" role="status">"{met.size} of {level.pairs.size} met"</span>
  </div>
}

// The flap is a card with two faces, cut from the pictures before and after. As it turns, the
// paper slides so that it ends up in the middle again.
view Folding(before: Picture, fold: Fold, after: Picture) {
  motion = Motion(Crease { fold, width: before.width, height: before.height })
  (folded, landing) = (motion.folded, motion.landing)

  <div
    class="folding frame {fold.edge.name}"
    style.--width={before.width}
    style.--height={before.height}
    style.--hinge={motion.hinge}
    style.--slide-x={F64(before.width - folded.width - 2 * folded.x) / 2.0}
    style.--slide-y={F64(before.height - folded.height - 2 * folded.y) / 2.0}
  >
    <Cutout picture={before} area={motion.rest}/>
    <div class="flap">
      <div class="face"><Cutout picture={before} area={motion.flap}/></div>
      <div class="face landed">
        <Cutout picture={after} area={landing} left={folded.x} top={folded.y}/>
      </div>
    </div>
  </div>
}

// One area of a picture whose corner is at `left` and `top`.
view Cutout(picture: Picture, area: Area, left: Int = 0, top: Int = 0) {
  <Region class="cutout" area={area}>
    <Region
      area={Area {
        x: left - area.x,
        y: top - area.y,
        width: picture.width,
        height: picture.height,
      }}
    >
      <Drawing picture={picture}/>
    </Region>
  </Region>
}

view Region(area: Area, children: view(), ...div) {
  <div
    class="region frame"
    style.--x={area.x}
    style.--y={area.y}
    style.--width={area.width}
    style.--height={area.height}
    ...
  >
    children()
  </div>
}
