task out-of-office "Tell your contacts that you're away"
  intro "People who aren't in your contacts won't get a reply."
  leave auto_reply on
  leave contacts_only on

task presenting "Keep mail quiet while you present"
  leave sounds off
  leave previews off

task dark-theme "Use the dark theme"
  leave theme dark
  skip "Postbox 2022"  # Only an administrator can change the theme there.

task audit-log "Turn on the audit log" for admins
  leave audit on

task mail-account "Set up your mail account"
  ask address "your work address"
  leave server "imap.example.org"
  leave proxy empty
