// The telescope, and what each action does to it.

// An observer, by its number as a client.
pub type Observer = Size

// A target's or a filter's name, by its number among the night's words. Numbering them keeps
// commands small, and free to copy.
pub type Word = distinct u32

// The first word of every night.
pub const clear_filter = Word(0)

pub type Action = claim | release | slew(Word) | filter(Word) | expose

pub type Refusal = held_by(Observer) | not_claimed | no_target

pub type Result = ok | frame(number: Size, target: Word, filter: Word) | refused(Refusal)

pub data Telescope {
  holder: Observer? = none,
  target: Word? = none,
  filter: Word = clear_filter,
  frames: Size = 0,
}

pub fn Telescope.perform(edit self, observer: Observer, action: Action) -> Result {
  // Only the holder moves it, changes its filter or exposes, and nobody takes it from the holder.
  claim if old @holder != observer {
    result is :refused(_) or (old @holder is none and action == :claim)
  }

  // Each frame gets the next number, and nothing else uses one up.
  claim if result is :frame(number, target, filter) {
    number == old @frames + 1 and @frames == number and @target == target and @filter == filter
  } else {
    @frames == old @frames
  }

  claim if result is :refused(_) { self == old self }

  // Nothing is refused without its reason.
  claim match result {
    :refused(:held_by(holder)) => @holder == holder and holder != observer
    :refused(:not_claimed) => @holder is none and action != :claim
    :refused(:no_target) => @holder == observer and action == :expose and @target is none
    :ok | :frame(_, _, _) => true
  }

  // An action that isn't refused does what it says, and nothing else.
  claim result is :refused(_) or match action {
    :claim => result == :ok and self == Telescope { ..old self, holder: observer }
    :release => result == :ok and self == Telescope { ..old self, holder: none }
    :slew(target) => result == :ok and self == Telescope { ..old self, target }
    :filter(filter) => result == :ok and self == Telescope { ..old self, filter }
    :expose => result is :frame(frames, _, _) and self == Telescope { ..old self, frames }
  }

  if @holder is some(holder) and holder != observer { return :refused(:held_by(holder)) }
  if @holder is none and action != :claim { return :refused(:not_claimed) }
  match action {
    :claim => @holder = observer
    :release => @holder = none
    :slew(target) => @target = target
    :filter(name) => @filter = name
    :expose => {
      target = @target else return :refused(:no_target)
      @frames += 1
      return :frame(@frames, target, @filter)
    }
  }

  :ok
}
