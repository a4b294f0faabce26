region,kind,since,label
Southland,marketplace_stock,2026-01-15,Marketplace warehouse
Westland,staff,2026-09-01,Ann Lee
