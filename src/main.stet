import ./survey

fn main() {}
