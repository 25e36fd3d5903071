import ./model

fn main() {}
