// Shares a shopping concourse's running costs for one year among its tenants and its landlord.

pub module
