voyage,harbor,lat,lon
Muscat to Zanzibar,Muscat,,
Muscat to Zanzibar,,23.5,59.3
Muscat to Zanzibar,,22.6,60.4
Muscat to Zanzibar,,19,59.2
Muscat to Zanzibar,,12,55.6
Muscat to Zanzibar,,3.5,48.6
Muscat to Zanzibar,,-5.6,40.2
Muscat to Zanzibar,,-5.6,39.3
Muscat to Zanzibar,,-5.85,39.1
Muscat to Zanzibar,Zanzibar,,
Cambay to Kilwa,Cambay,,
Cambay to Kilwa,,21.9,72.5
Cambay to Kilwa,,20.6,72.2
Cambay to Kilwa,,2,52.5
Cambay to Kilwa,Kilwa,,
Calicut to Aden,Calicut,,
Calicut to Aden,,13.4,54
Calicut to Aden,,12.5,45.6
Calicut to Aden,Aden,,
Hormuz to Calicut,Hormuz,,
Hormuz to Calicut,,26.4,56.8
Hormuz to Calicut,,25.4,57.2
Hormuz to Calicut,,22.5,63
Hormuz to Calicut,Calicut,,
