# Each column needs a line: keep, blank, alias or substitute GROUP.
members.id        substitute member
members.name      alias
members.ssn       substitute ssn
members.email     substitute email
members.street    alias
members.born      substitute birthday
members.referrer  substitute member
members.notes     blank

accounts.number   substitute account
accounts.owner    substitute member
accounts.holder   alias
accounts.kind     keep
accounts.balance  substitute money
