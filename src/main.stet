import ./geometry

fn main() {}
