version "Postbox 2024"

screen "Inbox"
  button "New message"
  button "Settings" opens "General"
  button "Account" opens "Account"
  button "Admin center" opens "Admin center"

screen "General"
  tab "Mail" opens "Mail"
  list "Theme" sets theme
    option "Light" means light
    option "Dark" means dark
  checkbox "Play sounds" sets sounds

screen "Mail"
  tab "General" opens "General"
  checkbox "Send automatic replies" sets auto_reply
  checkbox "Only to my contacts" sets contacts_only when auto_reply is on
  switch "Show previews" sets previews
  button "Save" saves

screen "Account"
  box "Email" sets address
  box "Server" sets server
  box "Proxy" sets proxy
  button "Cancel" opens "Inbox"
  button "Connect" saves opens "Inbox"

screen "Admin center" for admins
  switch "Audit log" sets audit
  checkbox "Play sounds" sets sounds
  button "Close" opens "Inbox"
