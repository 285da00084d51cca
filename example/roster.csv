id,name,email
ann,Ann Lee,ann@school.example
bob,Bob Roy,bob@school.example
cat,Cat Diaz,cat@school.example
