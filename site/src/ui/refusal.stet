// What she's told when the sequence can't be changed as she asked.
import widgets/toasts
import ../sequence { max_length }
import ../tricks { Trick }

pub type Refusal = full | no_plan(goal: Trick) | no_stand_in

pub fn refuse(refusal: Refusal) { toasts.show(refusal.text(), kind: :warning) }

fn Refusal.text(self) -> Text {
  match self {
    :full => "A sequence has at most {max_length} levels. Remove one first."
    :no_plan(goal) => "{goal.label} can't be taught from the levels shown."
    :no_stand_in => "There's nothing shown to swap it for."
  }
}
