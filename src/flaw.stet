// Why an address can't be trusted to work, whatever files there are.

pub table Flaw    | explanation: Str {
  // Its path is at fault.
  above_top       | "climbs out of the folder"
  escaped_slash   | "%2F isn't a slash on every server"
  leaves_folder   | "leaves the site's folder"

  // Its host is at fault. A file: address and a Windows path count as this computer's, and
  // https:/example.org has no host, since an https server takes it for a path of its own.
  this_computer   | "only works on the author's computer"
  private_network | "only works on a private network"
  no_host         | "doesn't begin with https:// and a host"
  other_base      | "its <base> is on another host"
  old_host        | "still points to an old host"

  // Browsers ignore it, because of how or where it's written.
  unquoted        | "browsers ignore this url() unless it's in quotes"
  late_import     | "browsers ignore an @import after other rules"
  no_delay        | "browsers ignore a redirect with no delay"
}

// Whether a <base> with this flaw is on another host than the site's. If so, it takes even an
// address such as /a.html there.
pub fn Flaw.puts_base_on_another_host(self) -> Bool {
  self is :this_computer | :private_network | :other_base
}
