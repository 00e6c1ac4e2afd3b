import ./curve

fn main() {}
