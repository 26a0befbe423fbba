// The telescope, and what each action does to it.

// An observer, by its number as a client.
pub type Observer = Size

// A target's or a filter's name, by its number among the night's words. Numbering them keeps
// commands small, and free to copy.
pub type Word = distinct u32

// The first word of every night.
pub const clear_filter = Word(0)

pub type Action = claim | release | slew(Word) | filter(Word) | expose

pub type Refusal = held_by(Observer) | not_claimed | no_target

pub type Result =
  | ok
  | taken_from(Observer)
  | frame(number: Size, target: Word, filter: Word)
  | refused(Refusal)

// How long a holder may be idle before another observer's claim takes the telescope.
pub type IdleLimit = Duration where it > 0s, "must be more than zero"

pub data Telescope {
  holder: Observer? = none,
  idle_since: Duration = 0s,  // the time of the holder's last command
  target: Word? = none,
  filter: Word = clear_filter,
  frames: Size = 0,
}

pub fn Telescope.perform(
  edit self,
  observer: Observer,
  action: Action,
  at: Duration,
  idle_limit: IdleLimit?,
) -> Result {
  // Only the holder moves it, changes its filter, exposes or releases it.
  claim if old @holder != observer { result is :refused(_) or action == :claim }

  // It's taken from its holder just when another observer claims it, once the limit has passed.
  claim (result is :taken_from(_))
    == (old @holder is not none
      and old @holder != observer
      and action == :claim
      and idle_limit is some(limit)
      and at - old @idle_since >= limit)
  claim if old @holder is some(holder) and holder != observer {
    result == :taken_from(holder) or result == :refused(:held_by(holder))
  }

  // Each of the holder's commands starts its idle time again, and so does becoming the holder.
  claim @idle_since
    == if old @holder == observer or @holder == observer { at } else { old @idle_since }

  // Each frame gets the next number, and nothing else uses one up.
  claim if result is :frame(number, target, filter) {
    number == old @frames + 1 and @frames == number and @target == target and @filter == filter
  } else {
    @frames == old @frames
  }

  claim if result is :refused(_) { self == Telescope { ..old self, idle_since: @idle_since } }

  // Nothing is refused without its reason.
  claim match result {
    :refused(:held_by(holder)) => @holder == holder and holder != observer
    :refused(:not_claimed) => @holder is none and action != :claim
    :refused(:no_target) => @holder == observer and action == :expose and @target is none
    :ok | :taken_from(_) | :frame(_, _, _) => true
  }

  // An action that isn't refused does what it says, and nothing else.
  spec active = Telescope { ..old self, idle_since: at }
  claim result is :refused(_) or match action {
    :claim => result is :ok | :taken_from(_) and self == Telescope { ..active, holder: observer }
    :release => result == :ok and self == Telescope { ..active, holder: none }
    :slew(target) => result == :ok and self == Telescope { ..active, target }
    :filter(filter) => result == :ok and self == Telescope { ..active, filter }
    :expose => result is :frame(frames, _, _) and self == Telescope { ..active, frames }
  }

  if @holder is some(holder) and holder != observer {
    is_idle = idle_limit is some(limit) and at - @idle_since >= limit
    if action != :claim or not is_idle { return :refused(:held_by(holder)) }
    @holder = observer
    @idle_since = at
    return :taken_from(holder)
  }

  if @holder is none and action != :claim { return :refused(:not_claimed) }
  @idle_since = at
  match action {
    :claim => @holder = observer
    :release => @holder = none
    :slew(target) => @target = target
    :filter(name) => @filter = name
    :expose => {
      target = @target else return :refused(:no_target)
      @frames += 1
      return :frame(@frames, target, @filter)
    }
  }

  :ok
}
