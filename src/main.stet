import ./banks

fn main() {}
