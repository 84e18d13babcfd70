import cli

// Gathers the pieces of pipe inspections, and commits or discards each inspection.
data Options is cli.Cli {}

fn main() -> u8 {
  _ = cli.read<Options>("batcher") catch e { return cli.report(e) }
  0
}
