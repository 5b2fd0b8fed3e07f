version "Postbox 2022"

screen "Inbox"
  button "New message"
  menu "Tools" opens "Tools menu"
    where "Above your messages"

screen "Tools menu"
  button "Options" opens "Options"
  button "Account" opens "Account"
  button "Server console" opens "Server console"

screen "Options"
  checkbox "Send automatic replies" sets auto_reply
  checkbox "Only to my contacts" sets contacts_only when auto_reply is on
  checkbox "Hide message previews" sets previews to off otherwise on
  checkbox "Play sounds" sets sounds
  button "Cancel" opens "Inbox"
  button "OK" saves opens "Inbox"

screen "Account"
  box "Email" sets address
  box "Mail server" sets server
  box "Proxy" sets proxy
  button "Cancel" opens "Inbox"
  button "Connect" saves opens "Inbox"

screen "Server console" for admins
  switch "Audit log" sets audit
  switch "Night colors" sets theme to dark otherwise light
  button "Close" opens "Inbox"
