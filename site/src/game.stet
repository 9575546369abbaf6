// The state of play: what the player has chosen, and how far the toss has got.
import widgets/toasts
import ./coin { Face }
import ./counting
import ./handful { Hand, Handful, Tray }
import ./journal { Attempt }
import ./knocks
import ./launch { Dial, Launch, Setting, Surface, nearest_setting, read_setting }
import ./saving
import ./verdict { Verdict }

// A coin in the air keeps its own settings and call, so no later choice can change what's recorded.
pub type Phase = ready | tumbling(Attempt) | landed(Verdict) | scattered(Tray)

// Text in a setting's field that hasn't been entered yet.
pub data Typed { dial: Dial, text: Text }

// The player's latest choice of each setting. Text that isn't a number chooses nothing.
spec fn with_typed(aim: Launch, typed: Typed?) -> Launch {
  Typed { dial, text } = typed else return aim
  aim.with_setting(dial, read_setting(text, dial.steps_a_unit) else aim.setting(dial))
}

pub var surface = Surface.felt
pub var launch = Launch { speed: 2400, spin: 2000 }
pub var typed: Typed? = none
pub var call: Face? = Face.heads
pub var hand: Hand? = none
pub var phase = Phase.ready
var warning: Text? = none

pub live is_tumbling = @phase is :tumbling(_)
pub live tray: Tray? = if @phase is :scattered(landed) { landed } else { none }

// The stage plays the toss that will be recorded.
tested claim if @phase is :tumbling(thrown) {
  thrown.surface == @surface and thrown.launch == @launch and thrown.call == @call and @hand is none
}

// A tray never outlasts the choices that it was thrown with.
tested claim if @phase is :scattered(landed) {
  @hand is some(chosen)
    and landed.handful == Handful { surface: @surface, aim: @launch, hand: chosen, call: @call }
}

pub fn choose_surface(chosen: Surface) {
  if chosen == @surface { return }
  pick_up_coin()
  @surface = chosen
}

// This replaces whatever was typed, even if the aim is already there.
pub fn aim(chosen: Launch) {
  claim @launch == chosen and @typed is none
  claim if old @phase is not :tumbling(_) {
    @phase is not :tumbling(_) and (@surface, @call, @hand) == old (@surface, @call, @hand)
  }

  if chosen != @launch { pick_up_coin() }
  @launch = chosen
  @typed = none
}

pub fn choose_setting(dial: Dial, chosen: Setting) {
  claim @launch == with_typed(old @launch, old @typed).with_setting(dial, chosen) and @typed is none

  if @typed?.dial != some(dial) { enter_typed() }
  aim(@launch.with_setting(dial, chosen))
}

pub fn nudge(dial: Dial, steps: F64) {
  enter_typed()
  choose_setting(dial, nearest_setting(F64(@launch.setting(dial)) + steps))
}

pub fn keep_typed(dial: Dial, text: Str) {
  claim @typed == some(Typed { dial, text })
  claim every other: Dial {
    other == dial or @launch.setting(other) == with_typed(old @launch, old @typed).setting(other)
  }

  if @typed?.dial != some(dial) { enter_typed() }
  @typed = Typed { dial, text }
}

pub fn enter_typed() {
  claim @launch == with_typed(old @launch, old @typed) and @typed is none

  Typed { dial, text } = @typed.take() else return
  entered = read_setting(text, dial.steps_a_unit) else {
    kept = "{@launch.text_of(dial)} {dial.unit}"
    @warning = "{dial.title} has to be a number, so it's still {kept}."
    return
  }

  aim(@launch.with_setting(dial, entered))
}

// A toast can run other code, which mustn't come between entering a setting and throwing it.
task give_warning {
  run while @warning is not none

  if @warning.take() is some(text) { toasts.show(text, kind: :warning) }
}

pub fn make_call(chosen: Face?) {
  if chosen == @call { return }
  pick_up_coin()
  @call = chosen
}

pub fn choose_hand(chosen: Hand?) {
  if chosen == @hand { return }
  pick_up_coin()
  @hand = chosen
}

// Sets up a single toss of these settings.
pub fn aim_exactly(chosen: Launch) {
  aim(chosen)
  choose_hand(none)
}

// A toss that's under way lands first, as it was thrown and called, so a call can't be taken back.
pub fn pick_up_coin() {
  skip()
  @phase = :ready
}

pub fn skip() {
  claim @phase is not :tumbling(_)

  if @is_tumbling { land() }
}

pub fn throw_or_skip() {
  spec aimed = with_typed(old @launch, old @typed)
  claim if old @phase is not :tumbling(_) and old @hand is none {
    @phase is :tumbling(thrown)
      and thrown == Attempt { surface: old @surface, launch: aimed, call: old @call }
  }

  claim if old @phase is not :tumbling(_) and old @hand is some(held) {
    @phase is :scattered(landed)
      and landed.handful
        == Handful { surface: old @surface, aim: aimed, hand: held, call: old @call }
  }

  if @is_tumbling { return land() }
  enter_typed()
  if @hand is some(hand) { return scatter(hand) }
  chosen = Attempt { surface: @surface, launch: @launch, call: @call }
  knocks.get_ready()
  @phase = :tumbling(chosen)
}

fn scatter(hand: Hand) {
  claim @phase is :scattered(shown)
    and shown.handful == Handful { surface: old @surface, aim: old @launch, hand, call: old @call }

  handful = Handful { surface: @surface, aim: @launch, hand, call: @call }
  landed = Tray(handful)
  counting.add(landed)
  saving.record(:handful(handful))
  @phase = :scattered(landed)
}

// Another window may start over, and the tray would then show ground that counts as new.
task clear_erased_tray {
  restart on saving.journal.throws

  if @tray is some(tray) and not saving.journal.throws.has(:handful(tray.handful)) {
    @phase = :ready
  }
}

// A toss counts from the moment that the coin is shown at rest.
pub fn land() {
  :tumbling(thrown) = @phase else panic("only a coin that's in the air can land")
  saving.record(:single(thrown))
  @phase = :landed(verdict.of_latest(saving.journal))
}
