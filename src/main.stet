import ./traces

fn main() {}
