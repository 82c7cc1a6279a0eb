// The command line. This is the only module that reads files or prints.
import cli
import io
import system
import ./assembler { AssemblyError, Program }
import ./comparison
import ./config { Config, Positive, Prediction }
import ./isa { address_text }
import ./machine { Image }
import ./processor { Processor }
import ./report
import ./rules { Rule }

// Emulates a machine with a trace cache. A PROGRAM is the machine's bytes, or assembly if its name
// ends in .asm. A SOURCE is assembly, whatever its name.
type Command =
  // run a program, and compare the rules
  | run(program: cli.File, Config, Prediction, RunOptions)
  // list the instructions as they complete
  | log(program: cli.File, Config, Prediction, LogOptions)
  // save a program's bytes
  | assemble(source: cli.File, AssembleOptions)

data RunOptions {
  rules: List<Rule>,   // compare only the rules that are named
  top: Positive = 12,  // how many duplicated or mispredicted instructions to list
}

data LogOptions {
  rule: Rule?,   // turn the cache on, with this rule
  cycles: Bool,  // show where each cycle ends, and what supplied it
}

data AssembleOptions {
  out: cli.File,  // where to save them
}

Command is cli.Cli
RunOptions is cli.Cli { rules as "-r --rule" }
LogOptions is cli.Cli { rule as "-r --rule" }
AssembleOptions is cli.Cli { out as "-o --out FILE" }

type Failure { exit_code: u8, message: Text }

const exit_bad_program = 1
const exit_bad_usage = 2

// All that's ever saved is what the assembler made.
claim before io.save(_, bytes) {
  any assembler.assemble(_) returned program { program.image == bytes }
}

// It's never saved under a name that's for assembly, and no file is changed in any other way.
claim before io.save(path, _) {
  any cli.File.path(file) returned named {
    identical(named, path) and not file.text().ends_with(".asm")
  }
}

claim never uses files except [files.read, io.save]

fn load_assembly(file: cli.File) -> Program {
  assembler.assemble(io.read(file.path()).utf8_lossy()) catch AssemblyError(e) {
    fail Failure {
      exit_code: exit_bad_program,
      message: "{file.text()}:{e.line_number}: {e.message}",
    }
  }
}

fn is_named_as_assembly(file: cli.File) -> Bool { file.text().ends_with(".asm") }

fn load(file: cli.File) -> Program {
  if is_named_as_assembly(file) { return load_assembly(file) }

  bytes = io.read(
    file.path(),
    max_bytes: isa.memory_bytes,
  ) catch io.Error { reason: :too_large, .. } {
    fail Failure {
      exit_code: exit_bad_program,
      message: "{file.text()}: the program doesn't fit in 64 KiB of memory",
    }
  }

  Program { image: Image.of(bytes) else panic("the read was limited to the size of memory") }
}

fn run(file: cli.File, config: Config, prediction: Prediction, options: RunOptions) {
  program = load(file)
  rules = Rule.all.filter(rule => options.rules.is_empty() or options.rules.has(rule))
  results =
    comparison.compare(program.image, config, prediction, rules, value => Console.print("{value}"))
  Console.print(report.report(results, program.labels, options.top).trim_end())
  fail_if_faulted(results.uncached)
}

fn log(file: cli.File, config: Config, prediction: Prediction, options: LogOptions) {
  var processor = Processor(load(file).image, config, options.rule, prediction)
  while processor.backend.stop is none {
    number = processor.counts.elapsed() + 1
    cycle = processor.cycle((step, effect) => {
      output = if effect is :output(value) { "  ; {value}" } else { "" }
      Console.print("{address_text(step.address)}  {step.instruction}{output}")
    })

    if options.cycles and cycle.supplied > 0 {
      penalty = if cycle.lost is some(lost) { ", then {lost} lost" } else { "" }
      Console.print("------  cycle {number}: {cycle.outcome.name}{penalty}")
    }
  }

  fail_if_faulted(processor)
}

fn fail_if_faulted(processor: Processor) {
  if processor.backend.stop is some(:faulted(fault)) {
    fail Failure {
      exit_code: exit_bad_program,
      message: "fault at {address_text(processor.backend.machine.pc)}: {fault}",
    }
  }
}

fn save_bytes(file: cli.File, options: AssembleOptions) {
  if is_named_as_assembly(options.out) {
    fail Failure {
      exit_code: exit_bad_usage,
      message: "--out can't end in .asm, which is for assembly",
    }
  }

  program = load_assembly(file)
  if io.is_same_file(file.path(), options.out.path()) {
    fail Failure { exit_code: exit_bad_usage, message: "--out would overwrite the program" }
  }

  io.save(options.out.path(), program.image)
}

fn main() -> u8 {
  command = cli.read<Command>("tracecache") catch e { return cli.report(e) }
  {
    match command {
      :run(file, config, prediction, options) => run(file, config, prediction, options)
      :log(file, config, prediction, options) => log(file, config, prediction, options)
      :assemble(file, options) => save_bytes(file, options)
    }
  } catch e {
    return match e {
      Failure(failure) => complain(failure.exit_code, failure.message)
      io.Error(error) => complain(exit_bad_usage, "{error}")
    }
  }

  0
}

fn complain(exit_code: u8, message: Str) -> u8 {
  io.report(exit_code, "tracecache: {system.unquoted_line(message)}")
}
