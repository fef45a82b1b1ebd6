pub fn run_out(edit steering: Steering) { steering.ticks_left = 0 }
