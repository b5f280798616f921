// A pin gives a core one fixed sleep state, in place of the governor's choice.

// The depth that each pinned core takes, by the core's number.
pub type Pins = Map<Size, Size>
