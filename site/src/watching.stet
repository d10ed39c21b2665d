// The model that's being watched, if there is one.
import ./walkthrough { Walkthrough }

pub var walkthrough: Walkthrough? = none
pub live is_on = @walkthrough is not none

pub fn start(take model: Walkthrough) { @walkthrough = model }

pub fn stop() { @walkthrough = none }

pub fn go_on() {
  if edit @walkthrough is some(model) { model.go_on() }
}

pub fn go_back() {
  if edit @walkthrough is some(model) { model.go_back() }
}
