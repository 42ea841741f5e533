members.id            substitute member
members.name          alias
members.ssn           substitute ssn
members.email         substitute email
members.phone         substitute phone
members.street        alias
members.born          substitute birthday
members.joined        substitute day
members.notes         blank

accounts.number       substitute account
accounts.owner        substitute member
accounts.kind         keep
accounts.opened       substitute day
accounts.balance      substitute money

transactions.id       substitute transaction
transactions.account  substitute account
transactions.made     substitute day
transactions.posted   substitute posting
transactions.amount   substitute money
transactions.kind     keep
transactions.payee    alias
transactions.memo     blank
