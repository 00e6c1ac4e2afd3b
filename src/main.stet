import ./tally

fn main() {}
