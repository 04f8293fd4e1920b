// The commissions that have been passed, which this browser remembers.
import json { Json }
import storage
import widgets/toasts
import ./game
import ./rules/commissions { Commission }

data Atlas { passed: List<Text> = [] }
Atlas is Json

live saved = storage.slot("atlas", Atlas {})

pub fn has(commission: Commission) -> Bool { @saved.value.passed.has(commission.name) }

task enter_passes {
  run while game.has_passed and game.commission is some(commission)

  toasts.show("{commission.brief().title} has lasted a whole year.", kind: :success)
  @saved.change(it => if not it.passed.has(commission.name) { it.passed.push(commission.name) })
}
