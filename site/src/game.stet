// The state of play: what the player has chosen, and how far the toss has got.
import ./coin { Face }
import ./counting
import ./handful { Hand, Handful, Tray }
import ./journal { Attempt }
import ./knocks
import ./launch { Launch, Surface }
import ./saving
import ./verdict { Verdict }

// A coin in the air keeps its own settings and call, so no later choice can change what's recorded.
pub type Phase = ready | tumbling(Attempt) | landed(Verdict) | scattered(Tray)

pub var surface = Surface.felt
pub var launch = Launch { speed: 2400, spin: 2000 }
pub var call: Face? = Face.heads
pub var hand: Hand? = none
pub var phase = Phase.ready

pub live is_tumbling = @phase is :tumbling(_)
pub live tray: Tray? = if @phase is :scattered(landed) { landed } else { none }

// The stage plays the toss that will be recorded.
tested claim if @phase is :tumbling(thrown) {
  thrown.surface == @surface and thrown.launch == @launch and thrown.call == @call and @hand is none
}

// A tray never outlasts the choices that it was thrown with.
tested claim if @phase is :scattered(landed) {
  @hand is some(chosen)
    and landed.handful == Handful { surface: @surface, aim: @launch, hand: chosen, call: @call }
}

pub fn choose_surface(chosen: Surface) {
  if chosen == @surface { return }
  pick_up_coin()
  @surface = chosen
}

// Controls reach this and `throw` through aiming.stet, which first deals with what's been typed.
pub fn choose_launch(chosen: Launch) {
  claim @launch == chosen
  claim if old @phase is not :tumbling(_) {
    @phase is not :tumbling(_) and (@surface, @call, @hand) == old (@surface, @call, @hand)
  }

  if chosen != @launch { pick_up_coin() }
  @launch = chosen
}

pub fn make_call(chosen: Face?) {
  if chosen == @call { return }
  pick_up_coin()
  @call = chosen
}

pub fn choose_hand(chosen: Hand?) {
  if chosen == @hand { return }
  pick_up_coin()
  @hand = chosen
}

// A toss that's under way lands first, as it was thrown and called, so a call can't be taken back.
pub fn pick_up_coin() {
  skip()
  @phase = :ready
}

pub fn skip() {
  claim @phase is not :tumbling(_)

  if @is_tumbling { land() }
}

pub fn throw() {
  claim if old @hand is none {
    @phase is :tumbling(thrown)
      and thrown == Attempt { surface: old @surface, launch: old @launch, call: old @call }
  }

  claim if old @hand is some(held) {
    @phase is :scattered(landed)
      and landed.handful
        == Handful { surface: old @surface, aim: old @launch, hand: held, call: old @call }
  }

  if @is_tumbling { panic("a coin that's in the air has to land first") }
  if @hand is some(hand) { return scatter(hand) }
  chosen = Attempt { surface: @surface, launch: @launch, call: @call }
  knocks.get_ready()
  @phase = :tumbling(chosen)
}

fn scatter(hand: Hand) {
  claim @phase is :scattered(shown)
    and shown.handful == Handful { surface: old @surface, aim: old @launch, hand, call: old @call }

  handful = Handful { surface: @surface, aim: @launch, hand, call: @call }
  landed = Tray(handful)
  counting.add(landed)
  saving.record(:handful(handful))
  @phase = :scattered(landed)
}

// Another window may start over, and the tray would then show ground that counts as new.
task clear_erased_tray {
  restart on saving.journal.throws

  if @tray is some(tray) and not saving.journal.throws.has(:handful(tray.handful)) {
    @phase = :ready
  }
}

// A toss counts from the moment that the coin is shown at rest.
pub fn land() {
  :tumbling(thrown) = @phase else panic("only a coin that's in the air can land")
  saving.record(:single(thrown))
  @phase = :landed(verdict.of_latest(saving.journal))
}
