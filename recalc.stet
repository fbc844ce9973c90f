// A bytecode machine that records what each call read, and reruns only the affected calls when a
// figure is amended.

pub module
