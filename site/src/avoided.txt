ADULTERER
ADULTERY
ANALLY
ANUSES
AROUSAL
ARSED
ARSES
ARSING
ASEXUAL
ASEXUALLY
ASS
ASSES
BALLSED
BALLSES
BALLSIER
BALLSIEST
BALLSING
BALLSY
BASTARD
BASTARDS
BASTARDY
BAWD
BAWDIER
BAWDIEST
BAWDILY
BAWDINESS
BAWDS
BAWDY
BERK
BERKS
BIMBO
BIMBOS
BISEXUAL
BISEXUALS
BLIMEY
BLOODIED
BLOODIER
BLOODIES
BLOODIEST
BLOODILY
BLOODY
BLOODYING
BOINK
BOINKED
BOINKING
BOINKS
BOLLIX
BOLLIXED
BOLLIXES
BOLLIXING
BOLLOCKS
BONDAGE
BONER
BONERS
BONK
BONKED
BONKING
BONKS
BOOB
BOOBED
BOOBIES
BOOBING
BOOBS
BOOBY
BOOTIES
BOOTY
BORDELLO
BORDELLOS
BOSOMY
BROTHEL
BROTHELS
BUGGER
BUGGERED
BUGGERING
BUGGERS
BUGGERY
BUM
BUMMED
BUMMER
BUMMERS
BUMMEST
BUMMING
BUMS
BUNGHOLE
BUNGHOLES
BUSHMAN
BUSHMEN
BUSTIER
BUSTIEST
BUSTY
BUTCH
BUTCHES
BUTT
BUTTED
BUTTING
BUTTOCK
BUTTOCKS
BUTTS
BUXOM
CARNAL
CARNALITY
CARNALLY
CASTRATE
CASTRATED
CASTRATES
CHINK
CHINKED
CHINKING
CHINKS
CHLAMYDIA
CLITORAL
CLITORIS
COCK
COCKED
COCKING
COCKS
COITAL
COITUS
COLOREDS
COLOUREDS
CONCUBINE
CONDOM
CONDOMS
COPULATE
COPULATED
COPULATES
COTTAGING
COURTESAN
CRAP
CRAPPED
CRAPPER
CRAPPERS
CRAPPIER
CRAPPIES
CRAPPIEST
CRAPPING
CRAPPY
CRAPS
CRETIN
CRETINISM
CRETINOUS
CRETINS
CRIPPLE
CRIPPLED
CRIPPLER
CRIPPLERS
CRIPPLES
CRIPPLING
CROTCH
CROTCHES
CUCKOLD
CUCKOLDED
CUCKOLDRY
CUCKOLDS
CYBERSEX
DAMMIT
DAMN
DAMNABLE
DAMNABLY
DAMNATION
DAMNED
DAMNEDEST
DAMNING
DAMNS
DEBAUCH
DEBAUCHED
DEBAUCHEE
DEBAUCHES
DEFLOWER
DEFLOWERS
DIKE
DIKED
DIKES
DIKING
DINGUS
DINGUSES
DONG
DONGED
DONGING
DONGS
DOUCHE
DOUCHED
DOUCHES
DOUCHING
EFFED
EFFING
EJACULATE
ERECTILE
ERECTION
ERECTIONS
EROGENOUS
EROTIC
EROTICA
EROTICISM
EROTICS
EUNUCH
EUNUCHS
FAGGED
FAGGING
FALSIE
FALSIES
FANNIES
FANNY
FART
FARTED
FARTING
FARTS
FATSO
FATSOS
FELLATIO
FETISH
FETISHES
FETISHISM
FETISHIST
FLASHER
FLASHERS
FLESHPOT
FLESHPOTS
FLOOZIES
FLOOZY
FONDLE
FONDLED
FONDLES
FONDLING
FOREPLAY
FORESKIN
FORESKINS
FORNICATE
FREAKING
FRIG
FRIGGED
FRIGGING
FRIGS
GENITAL
GENITALIA
GENITALLY
GENITALS
GIGOLO
GIGOLOS
GIMP
GIMPED
GIMPING
GIMPS
GIMPY
GIT
GITS
GLANS
GODAWFUL
GODDAMMIT
GODDAMN
GODDAMNED
GONAD
GONADAL
GONADS
GONORRHEA
GRINGO
GRINGOS
GROPE
GROPED
GROPER
GROPERS
GROPES
GROPING
HALFWIT
HALFWITS
HARDCORE
HARELIP
HARELIPS
HAREM
HAREMS
HARLOT
HARLOTRY
HARLOTS
HELL
HELLHOLE
HELLHOLES
HELLISH
HELLISHLY
HELLUVA
HERPES
HICK
HICKEY
HICKEYS
HICKS
HILLBILLY
HOOKER
HOOKERS
HOOTERS
HORNIER
HORNIEST
HORNY
HUMP
HUMPED
HUMPING
HUMPS
HUNCHBACK
HUSSIES
HUSSY
HYMEN
HYMENS
IDIOCIES
IDIOCY
IDIOT
IDIOTIC
IDIOTS
IMBECILE
IMBECILES
IMBECILIC
IMPOTENCE
IMPOTENCY
IMPOTENT
INCEST
INCUBUS
INCUBUSES
JACKASS
JACKASSES
KINKIER
KINKIEST
KINKILY
KINKINESS
KINKY
KNOCKERS
KRAUT
KRAUTS
LABIA
LECH
LECHED
LECHER
LECHEROUS
LECHERS
LECHERY
LECHES
LECHING
LEWD
LEWDER
LEWDEST
LEWDLY
LEWDNESS
LIBERTINE
LIBIDINAL
LIBIDO
LIBIDOS
LIMEY
LIMEYS
LOONIER
LOONIES
LOONIEST
LOONY
LOVECHILD
LUBE
LUBED
LUBES
LUBING
LUST
LUSTED
LUSTFUL
LUSTFULLY
LUSTIER
LUSTIEST
LUSTILY
LUSTINESS
LUSTING
LUSTS
LUSTY
MAMMIES
MAMMY
MASOCHISM
MASOCHIST
MIDGET
MIDGETS
MOLEST
MOLESTED
MOLESTER
MOLESTERS
MOLESTING
MOLESTS
MORON
MORONIC
MORONS
NAKED
NAKEDLY
NAKEDNESS
NECKING
NEGRITUDE
NIGGARD
NIGGARDLY
NIGGARDS
NIPPLE
NIPPLES
NOB
NOBS
NONCE
NONSEXUAL
NOOKIE
NOOKY
NUBILE
NUDE
NUDER
NUDES
NUDEST
NUDISM
NUDIST
NUDISTS
NUDITY
NUTCASE
NUTCASES
NUTHOUSE
NUTHOUSES
NUTTER
NUTTERS
NYMPHET
NYMPHETS
NYMPHO
NYMPHOS
ORGASM
ORGASMIC
ORGASMS
ORGIASTIC
ORGIES
ORGY
ORIENTAL
ORIENTALS
OVERSEXED
PALEFACE
PALEFACES
PANTIE
PANTIES
PAPIST
PAPISTS
PAPOOSE
PAPOOSES
PECKER
PECKERS
PEDERAST
PEDERASTS
PEDERASTY
PEDOPHILE
PEE
PEED
PEEING
PEEPSHOW
PEEPSHOWS
PEES
PENILE
PENIS
PENISES
PERV
PERVERT
PERVERTED
PERVERTS
PERVS
PHALLI
PHALLIC
PHALLUS
PHILANDER
PIDDLE
PIDDLED
PIDDLES
PIDDLING
PILLOCK
PILLOCKS
PIMP
PIMPED
PIMPING
PIMPS
PINKO
PINKOS
PLAYBOY
PLAYBOYS
PLAYGIRL
PLAYGIRLS
POMMIES
POMMY
PONCE
PONCED
PONCES
PONCING
PONCY
POO
POOED
POOING
POOP
POOPED
POOPING
POOPS
POOS
POUF
POUFS
PRAT
PRATS
PREPUCE
PREPUCES
PRIAPIC
PRICK
PRICKED
PRICKER
PRICKERS
PRICKING
PRICKS
PRURIENCE
PRURIENT
PSYCHO
PSYCHOS
PUBES
PUBIC
PUBIS
PUDENDA
PUDENDUM
PUSSIER
PUSSIEST
PUTZ
PUTZES
PYGMIES
PYGMY
QUEER
QUEERED
QUEERER
QUEEREST
QUEERING
QUEERLY
QUEERNESS
QUEERS
QUICKIE
QUICKIES
RANDIER
RANDIEST
RANDINESS
RANDY
RAUNCHIER
RAUNCHILY
RAUNCHY
RAVISH
RAVISHED
RAVISHER
RAVISHERS
RAVISHES
RAVISHING
RECTAL
RECTALLY
RECTUM
RECTUMS
REDNECK
REDNECKS
RETARDER
RETARDERS
RETARDING
ROGERED
ROGERING
SADISM
SADIST
SADISTIC
SADISTS
SATYR
SATYRS
SCHIZO
SCHIZOS
SCHMUCK
SCHMUCKS
SCREW
SCREWED
SCREWING
SCREWS
SCROTA
SCROTAL
SCROTUM
SCUMBAG
SCUMBAGS
SEDUCE
SEDUCED
SEDUCER
SEDUCERS
SEDUCES
SEDUCING
SEDUCTION
SEDUCTIVE
SEMEN
SERAGLIO
SERAGLIOS
SEX
SEXED
SEXES
SEXIER
SEXIEST
SEXILY
SEXINESS
SEXING
SEXLESS
SEXOLOGY
SEXPOT
SEXPOTS
SEXTING
SEXUAL
SEXUALITY
SEXUALLY
SEXY
SHAG
SHAGGED
SHAGGING
SHAGS
SISSIER
SISSIES
SISSIEST
SISSIFIED
SISSY
SLAG
SLAGGED
SLAGGING
SLAGS
SLAPPER
SLAPPERS
SLATTERN
SLATTERNS
SLUMDOG
SLUMDOGS
SMUT
SMUTS
SMUTTIER
SMUTTIEST
SMUTTY
SOD
SODDED
SODDING
SODOMISE
SODOMISED
SODOMISES
SODOMITE
SODOMITES
SODOMIZE
SODOMIZED
SODOMIZES
SODOMY
SODS
SPANK
SPANKED
SPANKING
SPANKINGS
SPANKS
SPERM
SPERMS
SPUNK
SPUNKIER
SPUNKIEST
SPUNKS
SPUNKY
STREAKER
STREAKERS
STRIPPER
STRIPPERS
STRUMPET
STRUMPETS
SUCCUBI
SUCCUBUS
SWINGER
SWINGERS
SYPHILIS
TARTIEST
TARTY
TESTES
TESTICLE
TESTICLES
TESTIS
THICKO
THICKOS
THREESOME
TITILLATE
TOPLESS
TOSSER
TOSSERS
TOYBOY
TOYBOYS
TROLLOP
TROLLOPS
TUMESCENT
TURD
TURDS
TWERK
TWERKED
TWERKING
TWERKS
TWINK
TWINKS
VAGINA
VAGINAE
VAGINAL
VAGINALLY
VAGINAS
VENEREAL
VIBRATOR
VIBRATORS
VIRGIN
VIRGINAL
VIRGINALS
VIRGINITY
VIRGINS
VOYEUR
VOYEURISM
VOYEURS
VULVA
VULVAE
WAZOO
WAZOOS
WELSH
WELSHED
WELSHER
WELSHERS
WELSHES
WELSHING
WENCH
WENCHES
WILLIES
WILLY
WOMANISE
WOMANISED
WOMANISER
WOMANISES
WOMANIZE
WOMANIZED
WOMANIZER
WOMANIZES
WUSS
WUSSES
WUSSIER
WUSSIES
WUSSIEST
WUSSY
