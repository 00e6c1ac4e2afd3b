import ./regions
import ./traces

fn main() {}
