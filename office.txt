# Each line has a system, a colon, and the systems that it relies on.
payroll: database login
wiki: database
mail: login
database: disk power

# These two form a circle.
login: directory
directory: login power

printer:
