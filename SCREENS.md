# The stock program's screens
The driver expects these screens, and the stand-in in src/stockroom shows them. They scroll on a
terminal of 80 by 24, and every answer ends with Enter. A refusal begins with `***`, and goes back
to `OPTION>` or `ACTION>`. A long list stops at `MORE>` until Enter is pressed.

    DEPOT STOCK CONTROL
    OPERATOR> ROBOT
    1 NEW ORDER  2 FIND ORDERS  3 AMEND ORDER  9 SIGN OFF

**A search** lists the orders whose reference contains the text, even canceled ones.

    OPTION> 2
    REFERENCE> KAB34CD56EF7
    ORDERS WITH REFERENCE KAB34CD56EF7              then perhaps  *** INDEX DAMAGED
    ORDER 1001 FOR C1
    1 FOUND

**A new order** has no lines. Its reference holds 12 characters, and needn't be unique.

    OPTION> 1
    CUSTOMER> C1                                    then perhaps  *** NO SUCH CUSTOMER
    REFERENCE> KAB34CD56EF7
    NEW ORDER FOR C1 REFERENCE KAB34CD56EF7
    CONFIRM> Y
    ORDER 1001 SAVED

**Amending an order** locks it until `X`. Each change is saved by itself, just before it's
confirmed, and sets `CHANGED BY`. Looking changes nothing.

    OPTION> 3
    ORDER> 1001                                     then perhaps  *** ORDER IN USE
                                                    or  *** NO SUCH ORDER
    ORDER 1001 IS OPEN                              or RELEASED, or CANCELED
    CUSTOMER   C1
    REFERENCE  KAB34CD56EF7
    CHANGED BY ROBOT
    LINE RICE                 5 X 1 ALLOCATED 3     5 packs of 1, of which 3 were in stock
    1 LINES
    A ADD LINE  D DELETE LINE  T REFERENCE  R RELEASE  C CANCEL  X EXIT
    ACTION> A
    PRODUCT> BEANS                                  then perhaps  *** NO SUCH PRODUCT BEANS
    BEANS COMES IN PACKS OF 12
    PACKS> 2                                        or nothing, to go back
    ADD 2 PACKS OF BEANS
    CONFIRM> Y
    LINE BEANS                2 X 12 ALLOCATED 2
    LINE SAVED
    ACTION> R                                       or C, with CANCEL and CANCELED below
    RELEASE ORDER 1001
    CONFIRM> Y
    ORDER 1001 RELEASED
    ACTION> X
