// The mailroom command. README.md describes it.
import cli
import io
import time { Date }
import ./calendar
import ./closed_files
import ./copies
import ./delivery { Deliverer }
import ./editions
import ./letters { Letter }
import ./office { Office }
import ./posting
import ./readdressing
import ./resending
import ./routing
import ./rules { Name }
import ./spool_run

// Delivers scanned mail through nested groups and absence forwarding, one copy for each desk.
data Options {
  office: cli.File,  // the folder that holds the rules, the spool and the desks
  command: Command,
}

type Command =
  // check a rules file, and put it in force
  | rules(file: cli.File)
  // show where a letter would go
  | route(address: Addresses, RouteOptions)
  // put a letter in the spool, and print its id
  | post(scan: cli.File, address: Addresses, SendOptions)
  // correct the addresses of a letter that's in the spool
  | readdress(id: Text, address: Addresses, SendOptions)
  // deliver the letters in the spool
  | deliver(DeliverOptions)
  // send a returned letter out again
  | resend(id: Text, address: List<Text>, SendOptions)

type Addresses = List<Text> where it.size > 0

data RouteOptions {
  on: Date?,       // the day to route it on, if not today
  personal: Bool,  // route it as a personal letter, which is never forwarded
}

data SendOptions {
  personal: Bool,  // mark the letter as personal, so that it's never forwarded
}

data DeliverOptions {
  watch: Bool,  // keep running, and deliver letters as they arrive
}

Options is cli.Cli { office as "OFFICE", command as "COMMAND" }
RouteOptions is cli.Cli { on as "--on DAY" }

// The claims on these functions cover the whole program, since no command can go around them.
claim never uses copies.prepare except [Deliverer.deliver]
claim never uses copies.hand_over except [Deliverer.deliver]
claim never uses Office.move_letter except [Deliverer.deliver, resending.resend]

claim never uses Letter.save except [
  Deliverer.deliver,
  posting.post,
  resending.resend,
  readdressing.readdress,
]

claim never uses files except [
  files.read,
  Office.open,
  editions.install,
  posting.post,
  resending.resend,
  readdressing.readdress,
  Deliverer.waiting_letters,
  Deliverer.deliver,
]

fn main() -> u8 {
  options = cli.read<Options>("mailroom") catch e { return cli.report(e) }
  run(options.office.path(), options.command) catch e { io.report(1, "mailroom: {e}") }
}

fn run(path: Path, command: Command) -> u8 {
  match command {
    :rules(file) => install_rules(path, file.path())
    :route(addresses, options) => show_route(Office.open(path), parse_names(addresses), options)
    :post(scan, addresses, options) =>
      post(Office.open(path), scan, parse_names(addresses), options)
    :readdress(id, addresses, options) =>
      readdress(Office.open(path), id, parse_names(addresses), options)
    :deliver(options) => deliver(path, options)
    :resend(id, addresses, options) =>
      resend(Office.open(path), id, parse_names(addresses), options)
  }
}

fn parse_names(words: [Text]) -> List<Name> { words.map(word => rules.parse_name(word)) }

fn install_rules(path: Path, file: Path) -> u8 {
  version = editions.install(path, closed_files.read_text(file))
  Console.print("rules {version} are in force")
  0
}

fn show_route(office: Office, addresses: [Name], options: RouteOptions) -> u8 {
  edition = editions.load(office, editions.current_version(office))
  terms = edition.rules.terms_for(addresses, options.on else calendar.today(), options.personal)
  found = routing.route(edition.rules, addresses, terms)
  for desk in found.desks { Console.print(desk.describe()) }
  for dead_end in found.dead_ends { Console.print("dead end: {dead_end.describe()}") }
  if found.dead_ends.is_empty() { 0 } else { 1 }
}

fn post(office: Office, scan: cli.File, addresses: [Name], options: SendOptions) -> u8 {
  (whole, last_name) = scan.text().cut_last('/')
  posted = posting.post(office, scan.path(), last_name else whole, addresses, options.personal)
  if posted.repeat is some(repeat) { Log.line("mailroom: {repeat}") }
  Console.print(posted.id)
  0
}

fn readdress(office: Office, id: Str, addresses: [Name], options: SendOptions) -> u8 {
  readdressing.readdress(office, id, addresses, options.personal)
  Console.print("{id} is now addressed to {addresses.join(", ")}")
  0
}

fn deliver(path: Path, options: DeliverOptions) -> u8 {
  if not options.watch {
    return if spool_run.once(path) { 0 } else { 1 }
  }

  spool_run.watch(path)
  0
}

fn resend(office: Office, id: Str, addresses: [Name], options: SendOptions) -> u8 {
  resending.resend(office, id, addresses, options.personal)
  Console.print("{id} is back in the spool")
  0
}
